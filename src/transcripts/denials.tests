// Denials, the claims that they stop, and disputes.
import server/scenarios
import /src/main { expect_transcript }

with scenarios

test "a denial is spread, refused and retracted as a claim is, and changes no group" {
  expect_transcript(`
    shelters a b
    a: register name=Ana
    => a: registered a-1
    a: register name=Anna
    => a: registered a-2
    a: claim a-1 a-2
    => a: claim a-3 says a-1 = a-2
    a: deny a-1 a-2 his mother
    => a: denial a-4 says a-1 != a-2
    a: deny a-2 a-1
    => a: refused: this shelter already claims that, in a-4
    a: deny a-1 a-1
    => a: refused: a claim needs two different registrations
    b: deny a-1 a-2
    => b: refused: this shelter has no registration a-1
    settle
    restart b
    b: deny a-2 a-1
    => b: denial b-1 says a-2 != a-1
    b: groups
    => b: group a-1: a-1 "Ana", a-2 "Anna"
    b: retract a-4
    => b: b-2 retracts a-4
    b: retract a-4
    => b: refused: a-4 is already retracted
    settle
    a: deny a-1 a-2
    => a: denial a-5 says a-1 != a-2
    `)
}

test "a denial keeps whole groups apart until every shelter's is retracted" {
  expect_transcript(`
    shelters n s
    n: register name=Ana
    => n: registered n-1
    n: register name=Bao
    => n: registered n-2
    n: register name=Chidi
    => n: registered n-3
    n: register name=Dara
    => n: registered n-4
    n: claim n-1 n-2
    => n: claim n-5 says n-1 = n-2
    n: claim n-3 n-4
    => n: claim n-6 says n-3 = n-4
    settle
    partition n / s
    s: deny n-2 n-3
    => s: denial s-1 says n-2 != n-3
    n: deny n-3 n-2 seen together
    => n: denial n-7 says n-3 != n-2
    n: deny n-2 n-3
    => n: refused: this shelter already claims that, in n-7
    n: deny n-1 n-1
    => n: refused: a claim needs two different registrations
    n: deny n-1 n-5
    => n: refused: this shelter has no registration n-5
    heal
    settle
    restart s
    s: claim n-1 n-4
    => s: refused: denial n-7 says n-3 != n-2
    s: retract n-7
    => s: s-2 retracts n-7
    s: retract n-7
    => s: refused: n-7 is already retracted
    s: claim n-4 n-1
    => s: refused: denial s-1 says n-2 != n-3
    s: retract s-1
    => s: s-3 retracts s-1
    s: claim n-1 n-4
    => s: claim s-4 says n-1 = n-4
    settle
    n: review
    => n: nothing to review
    n: find ana
    => n: group n-1, 4 registrations
    => n:   n-1: name "Ana"
    => n:   n-2: name "Bao"
    => n:   n-3: name "Chidi"
    => n:   n-4: name "Dara"
    => n:   held together by:
    => n:     n-5: n-1 = n-2 (the only link)
    => n:     n-6: n-3 = n-4 (the only link)
    => n:     s-4: n-1 = n-4 (the only link)
    => n:   different people:
    => n:     n-7: n-3 != n-2 "seen together" (retracted by s-2)
    => n:     s-1: n-2 != n-3 (retracted by s-3)
    `)
}

test "claims from other shelters still count, and the review shows the dispute" {
  expect_transcript(`
    shelters n s e
    n: register name="Ana Silva" born=1980
    => n: registered n-1
    s: register name="Ana Silva" born=1955
    => s: registered s-1
    e: register name="Ana Silva"
    => e: registered e-1
    settle
    partition n / s / e
    n: deny n-1 s-1 mother and daughter
    => n: denial n-2 says n-1 != s-1
    s: claim s-1 e-1
    => s: claim s-2 says s-1 = e-1
    e: claim e-1 n-1
    => e: claim e-2 says e-1 = n-1
    heal
    settle
    s: groups
    => s: group e-1: e-1 "Ana Silva", n-1 "Ana Silva", s-1 "Ana Silva"
    s: review
    => s: n-2: n-1 != s-1 "mother and daughter" (disputed: linked by e-2, s-2)
    e: retract s-2
    => e: e-3 retracts s-2; s-1 and e-1 are now in separate groups
    settle
    s: review
    => s: nothing to review
    s: find s-1
    => s: group s-1, 1 registration
    => s:   s-1: name "Ana Silva", born "1955"
    => s:   no longer claimed:
    => s:     s-2: s-1 = e-1 (retracted by e-3)
    => s:   different people:
    => s:     n-2: n-1 != s-1 "mother and daughter" (kept apart)
    `)
}

test "a dispute follows the shortest chain as claims come and go" {
  expect_transcript(`
    shelters n
    n: register name=Ana
    => n: registered n-1
    n: register name=Bao
    => n: registered n-2
    n: register name=Chidi
    => n: registered n-3
    n: register name=Dara
    => n: registered n-4
    n: register name=Emre
    => n: registered n-5
    n: register name=Emre
    => n: registered n-6
    n: claim n-3 n-4
    => n: claim n-7 says n-3 = n-4
    n: claim n-1 n-2
    => n: claim n-8 says n-1 = n-2
    n: claim n-1 n-3
    => n: claim n-9 says n-1 = n-3
    n: claim n-2 n-4
    => n: claim n-10 says n-2 = n-4
    n: deny n-1 n-4
    => n: denial n-11 says n-1 != n-4
    n: review
    => n: n-11: n-1 != n-4 (disputed: linked by n-8, n-10)
    => n: maybe n-5 "Emre" = n-6 "Emre" (name)
    n: claim n-1 n-4
    => n: claim n-12 says n-1 = n-4
    n: review
    => n: n-11: n-1 != n-4 (disputed: linked by n-12)
    => n: maybe n-5 "Emre" = n-6 "Emre" (name)
    n: retract n-12
    => n: n-13 retracts n-12; n-1 and n-4 are still linked by other claims
    n: retract n-10
    => n: n-14 retracts n-10; n-2 and n-4 are still linked by other claims
    n: review
    => n: n-11: n-1 != n-4 (disputed: linked by n-9, n-7)
    => n: maybe n-5 "Emre" = n-6 "Emre" (name)
    n: retract n-7
    => n: n-15 retracts n-7; n-3 and n-4 are now in separate groups
    n: review
    => n: maybe n-5 "Emre" = n-6 "Emre" (name)
    `)
}
