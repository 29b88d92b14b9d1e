// Partitions and crashes, and the status that shows their effects.
import server/scenarios
import /src/main { expect_transcript }

with scenarios

test "a partition replaces the one before it" {
  expect_transcript(`
    shelters a b c
    partition a / b
    partition c
    a: register name=Ana
    => a: registered a-1
    settle
    b: groups
    => b: group a-1: a-1 "Ana"
    c: groups
    => c: no registrations
    `)
}

test "a fourth part is as separate as the first three" {
  expect_transcript(`
    shelters a b c d
    partition a / b / c / d
    c: register name=Ana
    => c: registered c-1
    wait 50
    d: groups
    => d: no registrations
    heal
    settle
    d: groups
    => d: group c-1: c-1 "Ana"
    `)
}

test "the status shows a shelter that's down" {
  expect_transcript(`
    shelters a b
    crash a
    status
    => tick 0: 0 sent, 0 repeated, 0 lost, 0 arrived, 1 crash
    => a: down
    => b: 0 changes, 0 groups
    => the running shelters show the same groups
    `)
}

test "the status tells different groups apart, even if there are as many of them" {
  expect_transcript(`
    shelters a b
    a: register name=Ana
    => a: registered a-1
    a: register name=Bo
    => a: registered a-2
    a: register name=Cy
    => a: registered a-3
    settle
    a: claim a-1 a-3
    => a: claim a-4 says a-1 = a-3
    b: claim a-2 a-3
    => b: claim b-1 says a-2 = a-3
    status
    => tick 1: 5 sent, 0 repeated, 0 lost, 3 arrived, 0 crashes
    => a: 4 changes, 2 groups
    => b: 4 changes, 2 groups
    => the running shelters show different groups
    `)
}

test "a crash or a restart cancels a power cut that hasn't happened yet" {
  expect_transcript("""
    shelters a
    crash a saving
    {each("crash a", "# It's still running.")}
    restart a
    a: register name=Ana
    => a: registered a-1
    """)
}

test "a claim that arrives late and repeated, after its retraction, stays retracted" {
  expect_transcript(`
    shelters n s
    n: register name=Ana
    => n: registered n-1
    n: register name=Anna
    => n: registered n-2
    settle
    network repeat=100 delay=50
    n: claim n-1 n-2
    => n: claim n-3 says n-1 = n-2
    network
    n: retract n-3
    => n: n-4 retracts n-3; n-1 and n-2 are now in separate groups
    crash n
    wait 10
    restart s
    s: find n-1
    => s: group n-1, 1 registration
    => s:   n-1: name "Ana"
    wait 60
    s: find n-1
    => s: group n-1, 1 registration
    => s:   n-1: name "Ana"
    => s:   no longer claimed:
    => s:     n-3: n-1 = n-2 (retracted by n-4)
    s: retract n-3
    => s: refused: n-3 is already retracted
    `)
}
