cell north cores=8 pages=4096
cell south cores=8 pages=4096
run snowmelt home=north tasks=6 pages=1500 ticks=30
run rainfall home=north tasks=6 pages=2000 ticks=10
run river home=north tasks=4 pages=3000 ticks=20 reads=snowmelt,rainfall
run tide home=south tasks=2 pages=500 ticks=15
