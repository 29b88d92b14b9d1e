north: registered north-1
south: registered south-1
east: registered east-1
north: claim north-2 says north-1 = south-1
south: claim south-2 says north-1 = south-1
east: claim east-2 says south-1 = east-1
north: north-3 corrects the phone of south-1
east: east-3 corrects the phone of south-1
east: group east-1, 3 registrations
east:   east-1: name "Ana Sílva", home "Riverside"
east:   north-1: name "Ana Silva", born "1980-02-01"
east:   south-1: name "Anna Silva", phone "555-0199" or "555-0102" (in conflict)
east:   held together by:
east:     east-2: south-1 = east-1 "similar name" (the only link)
east:     north-2: north-1 = south-1 "same birthday" (another chain also links them)
east:     south-2: north-1 = south-1 "her sister knew her" (another chain also links them)
north: north-4 retracts north-2; north-1 and south-1 are still linked by other claims
east: east-4 retracts east-2; south-1 and east-1 are now in separate groups
south: group east-1: east-1 "Ana Sílva"
south: group north-1: north-1 "Ana Silva", south-1 "Anna Silva"
tick 121: 116 sent, 23 repeated, 60 lost, 78 arrived, 1 crash
north: 10 changes, 2 groups
south: 10 changes, 2 groups
east: 10 changes, 2 groups
the running shelters show the same groups
