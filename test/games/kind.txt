split 28 31 41
build 0.3 90 25
next 10
send mercury venus 20
send mercury jupiter 20
send mercury saturn 20
next 2
build 1.2 90
build 1.2 30
build 1.2 150
build 1.2 60
build 1.2 120
build 1.2 0
split 28 15 57
next 50
next 50
next 50
next 50
next 50
