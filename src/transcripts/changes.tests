// Registering, claiming, retracting and correcting, and how what staff type is kept.
import server/scenarios
import /src/main { expect_transcript }

with scenarios

test "refusals and outages are answers, and the script goes on" {
  expect_transcript(`
    shelters a b
    a: register
    => a: refused: a registration needs at least one detail
    a: register name=Ana
    => a: registered a-1
    a: register name=Anna
    => a: registered a-2
    a: claim a-1 a-1
    => a: refused: a claim needs two different registrations
    a: claim a-1 a-2
    => a: claim a-3 says a-1 = a-2
    a: claim a-2 a-1
    => a: refused: this shelter already claims that, in a-3
    b: claim a-1 a-2
    => b: refused: this shelter has no registration a-1
    b: retract a-3
    => b: refused: this shelter has no claim a-3
    a: retract a-3
    => a: a-4 retracts a-3; a-1 and a-2 are now in separate groups
    a: retract a-3
    => a: refused: a-3 is already retracted
    status
    => tick 0: 4 sent, 0 repeated, 0 lost, 0 arrived, 0 crashes
    => a: 4 changes, 2 groups
    => b: 0 changes, 0 groups
    => the running shelters show different groups
    crash a saving
    a: register name=Bo
    => a: crashed while saving, so the change may or may not have been kept
    a: groups
    => a: no answer: the shelter is down
    restart a
    a: find bo
    => a: nobody matches "bo"
    `)
}

test "a refusal takes no id, and a change reaches only the shelters that are running" {
  expect_transcript(`
    shelters a b c
    a: register note=" "
    => a: refused: a registration needs at least one detail
    a: register name=Ana
    => a: registered a-1
    a: register name=Anna
    => a: registered a-2
    a: claim a-1 a-2
    => a: claim a-3 says a-1 = a-2
    a: claim a-2 a-1
    => a: refused: this shelter already claims that, in a-3
    a: retract a-1
    => a: refused: this shelter has no claim a-1
    a: correct a-3 name=Bo
    => a: refused: this shelter has no registration a-3
    crash c
    status
    => tick 0: 6 sent, 0 repeated, 0 lost, 0 arrived, 1 crash
    => a: 3 changes, 1 group
    => b: 0 changes, 0 groups
    => c: down
    => the running shelters show different groups
    wait 1
    status
    => tick 1: 6 sent, 0 repeated, 0 lost, 6 arrived, 1 crash
    => a: 3 changes, 1 group
    => b: 3 changes, 1 group
    => c: down
    => the running shelters show the same groups
    `)
}

test "another shelter's claim survives a retraction, until it's retracted too" {
  expect_transcript(`
    shelters n s
    n: register name=Ana
    => n: registered n-1
    s: register name=Anna
    => s: registered s-1
    settle
    partition n / s
    n: claim n-1 s-1 same scar
    => n: claim n-2 says n-1 = s-1
    s: claim s-1 n-1
    => s: claim s-2 says s-1 = n-1
    n: retract n-2
    => n: n-3 retracts n-2; n-1 and s-1 are now in separate groups
    s: register name=Bo
    => s: registered s-3
    heal
    settle
    n: find n-1
    => n: group n-1, 2 registrations
    => n:   n-1: name "Ana"
    => n:   s-1: name "Anna"
    => n:   held together by:
    => n:     s-2: s-1 = n-1 (the only link)
    => n:   no longer claimed:
    => n:     n-2: n-1 = s-1 "same scar" (retracted by n-3)
    partition n / s
    n: retract s-2
    => n: n-4 retracts s-2; s-1 and n-1 are now in separate groups
    s: retract s-2
    => s: s-4 retracts s-2; s-1 and n-1 are now in separate groups
    heal
    settle
    s: find anna
    => s: group s-1, 1 registration
    => s:   s-1: name "Anna"
    => s:   no longer claimed:
    => s:     n-2: n-1 = s-1 "same scar" (retracted by n-3)
    => s:     s-2: s-1 = n-1 (retracted by n-4 and s-4)
    `)
}

test "clearing a detail can be in conflict, and a record with none left is still found" {
  expect_transcript(`
    shelters n s
    n: register name=Ana phone=111
    => n: registered n-1
    settle
    partition n / s
    s: correct n-1 phone=222
    => s: s-1 corrects the phone of n-1
    n: correct n-1 phone=
    => n: n-2 corrects the phone of n-1
    heal
    settle
    s: find phone=111
    => s: group n-1, 1 registration
    => s:   n-1: name "Ana", phone "" or "222" (in conflict)
    s: correct n-1 phone=
    => s: s-2 corrects the phone of n-1
    s: correct n-1 name=
    => s: s-3 corrects the name of n-1
    settle
    n: find ana
    => n: group n-1, 1 registration
    => n:   n-1: no details
    n: groups
    => n: group n-1: n-1 (no name)
    `)
}

test "a value that was corrected twice isn't in conflict if the first correction is lost" {
  expect_transcript(`
    shelters a b
    a: register name=Ana
    => a: registered a-1
    a: correct a-1 phone=111
    => a: a-2 corrects the phone of a-1
    settle
    partition a
    a: correct a-1 phone=222
    => a: a-3 corrects the phone of a-1
    heal
    a: correct a-1 phone=333
    => a: a-4 corrects the phone of a-1
    crash a
    wait 100
    b: find ana
    => b: group a-1, 1 registration
    => b:   a-1: name "Ana", phone "333"
    `)
}

test "an apostrophe or a # that staff type is kept" {
  expect_transcript(`
    shelters n  # One shelter's enough.
    # n: register name=Nobody
    n: register name=O'Brien home=St.John's
    => n: registered n-1
    n: register name="Pat O'Brien" note=#4412
    => n: registered n-2
    n: register name=D'Arcy
    => n: registered n-3
    n: claim n-1 n-2 both in bed #12
    => n: claim n-4 says n-1 = n-2
    n: claim n-2 n-3 her sister's word and "her mother's"
    => n: claim n-5 says n-2 = n-3
    n: find n-1
    => n: group n-1, 3 registrations
    => n:   n-1: name "O'Brien", home "St.John's"
    => n:   n-2: name "Pat O'Brien", note "#4412"
    => n:   n-3: name "D'Arcy"
    => n:   held together by:
    => n:     n-4: n-1 = n-2 "both in bed #12" (the only link)
    => n:     n-5: n-2 = n-3 "her sister's word and her mother's" (the only link)
    `)
}

test "a backslash is kept, unless it escapes a double quote or a backslash" {
  expect_transcript(`
    shelters n
    n: register name="Ana \"Nita\" Silva" born=1980\ home=C\\D phone="1\2" note=A\B
    => n: registered n-1
    n: find n-1
    => n: group n-1, 1 registration
    => n:   n-1: name "Ana \"Nita\" Silva", born "1980\\", home "C\\D", phone "1\\2", note "A\\B"
    n: correct n-1 note=5'4\"
    => n: n-2 corrects the note of n-1
    n: find n-1
    => n: group n-1, 1 registration
    => n:   n-1: name "Ana \"Nita\" Silva", born "1980\\", home "C\\D", phone "1\\2", note "5'4\""
    `)
}
