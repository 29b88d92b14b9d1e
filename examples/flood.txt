# Three shelters register Ana while they're cut off from one another.
shelters north south east
network loss=30 repeat=20 delay=1..8
partition north / south / east
north: register name="Ana Silva" born=1980-02-01
south: register name="Anna Silva" phone=555-0101
east: register name="Ana Sílva" home=Riverside
heal
settle

# Cut off again, two of them claim the same pair, and two correct the same detail.
partition north / south / east
north: claim north-1 south-1 same birthday
south: claim north-1 south-1 her sister knew her
east: claim south-1 east-1 similar name
north: correct south-1 phone=555-0102
east: correct south-1 phone=555-0199
heal
settle
east: find ana silva

# South's claim keeps the pair together, but nothing else links east-1.
north: retract north-2
east: retract east-2
crash south saving
settle
restart south
settle
south: groups
status
