split 26 32 42
build 0.3 90
next 10
send mercury venus 30
next 2
send mercury venus
build 0.3 60
build 0.3 120
next 3
send venus jupiter 30
send venus saturn 30
next 2
split 26 9 65
next 2
build 1.2 30
build 1.2 150
build 1.2 0
next 3
next 3
next 3
next 30
