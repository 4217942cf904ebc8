# riverside.map after two edits, of which one is a mistake.

# The high street, along the south bank.
junction west 0 0
junction market 200 0
junction church 400 0
junction east 1000 0
segment high-1 west market two-way
segment high-2 market church two-way
segment high-3 church east two-way
pickup ferry 20 0 on high-1

# Mill Lane is a one-way loop, and its middle segment has been turned round.
junction mill 200 -150
junction forge 400 -150
segment mill-1 market mill one-way
segment mill-2 mill forge one-way
segment mill-3 forge church one-way
pickup clinic 300 -150 on mill-2

# Orchard Close stops 1.5 m short of the high street.
junction orchard-top 600 -1.5
junction orchard-end 600 -200
segment orchard orchard-top orchard-end two-way
pickup care-home 600 -180 on orchard

# A flyover that meets nothing. It crosses the high street, but on another level.
junction fly-south 800 -60
junction fly-north 800 60
segment flyover fly-south fly-north two-way level 1

# The north bank. The old bridge is two one-way lanes, and both were drawn northbound.
junction quay-west 0 120
junction quay-east 1000 120
segment quay quay-west quay-east two-way
segment new-bridge east quay-east two-way
segment old-bridge-1 west quay-west one-way
segment old-bridge-2 west quay-west one-way
pickup station 20 120 on quay

# The mistake. This turn is the only way off the north bank.
ban new-bridge onto high-3 at east
