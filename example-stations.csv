id,latitude,longitude,height,key
kittila,67.65,24.91,181,example-key-kittila
levi,67.78,24.85,525,example-key-levi
pokka,68.17,25.78,275,example-key-pokka
sodankyla,67.37,26.63,179,example-key-sodankyla
hanko,59.77,22.95,3,example-key-hanko
