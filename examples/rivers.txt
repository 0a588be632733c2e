# One forecast cycle. Each basin's runs belong to a cell, and a storm is keeping alder busy.
cell alder   cores=8 pages=8192
cell birch   cores=8 pages=8192
cell cedar   cores=8 pages=8192
cell dogwood cores=8 pages=8192
cell elm     cores=8 pages=8192
cell fir     cores=8 pages=8192

run alder-snowmelt   home=alder tasks=6 pages=3000 ticks=20
run alder-rainfall   home=alder tasks=6 pages=4000 ticks=25
run alder-soil       home=alder tasks=4 pages=5000 ticks=15
run alder-flash      home=alder tasks=4 pages=2000 ticks=20
run alder-river      home=alder tasks=8 pages=6000 ticks=30 reads=alder-snowmelt,alder-rainfall,alder-soil

run birch-rainfall   home=birch tasks=6 pages=5000 ticks=20
run birch-soil       home=birch tasks=4 pages=4000 ticks=20
run birch-river      home=birch tasks=6 pages=5000 ticks=25 reads=birch-rainfall,birch-soil

run cedar-rainfall   home=cedar tasks=4 pages=3000 ticks=15
run cedar-reservoir  home=cedar tasks=2 pages=6000 ticks=30
run cedar-river      home=cedar tasks=6 pages=4000 ticks=20 reads=cedar-rainfall,cedar-reservoir

run dogwood-rainfall home=dogwood tasks=3 pages=2000 ticks=20
run dogwood-river    home=dogwood tasks=4 pages=3000 ticks=25 reads=dogwood-rainfall

# The surge model needs more memory than any one cell has.
run coast-tide       home=elm tasks=2 pages=1000 ticks=10
run coast-surge      home=elm tasks=6 pages=10000 ticks=35 reads=coast-tide

run main-stem        home=fir tasks=6 pages=5000 ticks=20 reads=alder-river,birch-river
run estuary          home=fir tasks=4 pages=4000 ticks=15 reads=main-stem,coast-surge
