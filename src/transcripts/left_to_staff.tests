// Which sets of matches accept leaves to staff, and why.
import server/scenarios
import /src/main { expect_transcript }

with scenarios

test "accept leaves a set that would join denied people, and goes on" {
  expect_transcript(`
    shelters n
    n: register name="Ana Silva" born=1980-02-01 phone=555-0199
    => n: registered n-1
    n: register name="Ana Silva" born=1980-02-01 phone=555-0199
    => n: registered n-2
    n: register name="Ana Silva" born=1980-02-01 phone=555-0199
    => n: registered n-3
    n: register name="Bao Tran" born=1971-05-06 phone=555-0101
    => n: registered n-4
    n: register name="Bao Tran" born=1971-05-06 phone=555-0101
    => n: registered n-5
    n: deny n-2 n-3 cousins
    => n: denial n-6 says n-2 != n-3
    n: accept
    => n: left to staff: n-1, n-2, n-3 (denial n-6)
    => n: claim n-7 says n-4 = n-5
    n: review
    => n: maybe n-1 "Ana Silva" = n-2 "Ana Silva" (name, born, phone)
    => n: maybe n-1 "Ana Silva" = n-3 "Ana Silva" (name, born, phone)
    n: accept
    => n: left to staff: n-1, n-2, n-3 (denial n-6)
    `)
}

test "accept claims neither match for someone who agrees with both of two twins" {
  expect_transcript(`
    shelters n
    n: register name="Maria Silva" born=2015-06-07 phone=555-0101
    => n: registered n-1
    n: register name="Mario Silva" born=2015-06-07 phone=555-0101
    => n: registered n-2
    n: register name="Mario Silva" born=2015-06-07 phone=555-0101
    => n: registered n-3
    n: deny n-1 n-2
    => n: denial n-4 says n-1 != n-2
    n: accept
    => n: left to staff: n-1, n-2, n-3 (denial n-4)
    n: review
    => n: maybe n-1 "Maria Silva" = n-3 "Mario Silva" (name, born, phone)
    => n: maybe n-2 "Mario Silva" = n-3 "Mario Silva" (name, born, phone)
    n: claim n-2 n-3
    => n: claim n-5 says n-2 = n-3
    n: accept
    => n: nothing to accept
    n: groups
    => n: group n-1: n-1 "Maria Silva"
    => n: group n-2: n-2 "Mario Silva", n-3 "Mario Silva"
    `)
}

test "accept leaves apart two people whose claim was retracted, at any shelter" {
  expect_transcript(`
    shelters n s
    n: register name="Bao Tran" born=1971 phone=555-0103
    => n: registered n-1
    n: register name="Bao Tran" born=1971 phone=555-0103
    => n: registered n-2
    n: accept
    => n: claim n-3 says n-1 = n-2
    settle
    s: retract n-3
    => s: s-1 retracts n-3; n-1 and n-2 are now in separate groups
    s: accept
    => s: left to staff: n-1, n-2 (retracted claim n-3)
    s: register name="Bao Tran" born=1971 phone=555-0103
    => s: registered s-2
    settle
    restart n
    n: accept
    => n: left to staff: n-1, n-2, s-2 (retracted claim n-3)
    n: claim n-1 n-2 she came back to the desk
    => n: claim n-4 says n-1 = n-2
    n: accept
    => n: claim n-5 says n-1 = s-2
    `)
}

test "accept leaves a set of more than five registrations to staff" {
  expect_transcript(`
    shelters n
    n: register name=Unknown born=1900-01-01 phone=000
    => n: registered n-1
    n: register name=Unknown born=1900-01-01 phone=000
    => n: registered n-2
    n: register name=Unknown born=1900-01-01 phone=000
    => n: registered n-3
    n: register name=Unknown born=1900-01-01 phone=000
    => n: registered n-4
    n: register name=Unknown born=1900-01-01 phone=000
    => n: registered n-5
    n: register name=Unknown born=1900-01-01 phone=000
    => n: registered n-6
    n: accept
    => n: left to staff: n-1, n-2, n-3, n-4, n-5, n-6 (6 registrations)
    n: claim n-1 n-2
    => n: claim n-7 says n-1 = n-2
    n: claim n-2 n-3
    => n: claim n-8 says n-2 = n-3
    n: claim n-4 n-5
    => n: claim n-9 says n-4 = n-5
    n: accept
    => n: left to staff: n-1, n-4, n-6 (6 registrations)
    n: correct n-6 name="Ana Silva"
    => n: n-10 corrects the name of n-6
    n: accept
    => n: claim n-11 says n-1 = n-4
    `)
}

test "a set that's left is answered in its place, with its first denial or else retracted claim" {
  expect_transcript(`
    shelters n s
    n: register name="Ana Silva" born=1980 phone=555-0199
    => n: registered n-1
    n: register name="Lena Moss" born=1990 phone=555-0102
    => n: registered n-2
    n: register name="Bao Tran" born=1971 phone=555-0103
    => n: registered n-3
    n: register name="Lena Ross" born=1990 phone=555-0102
    => n: registered n-4
    s: register name="Ana Silva" born=1980 phone=555-0199
    => s: registered s-1
    s: register name="Lina Ross" born=1990 phone=555-0102
    => s: registered s-2
    s: register name="Bao Tran" born=1971 phone=555-0103
    => s: registered s-3
    s: register name="Lina Rose" born=1990 phone=555-0102
    => s: registered s-4
    settle
    n: claim n-2 n-4
    => n: claim n-5 says n-2 = n-4
    n: retract n-5
    => n: n-6 retracts n-5; n-2 and n-4 are now in separate groups
    s: deny n-2 s-4
    => s: denial s-5 says n-2 != s-4
    n: deny s-4 n-2
    => n: denial n-7 says s-4 != n-2
    n: deny n-1 n-3
    => n: denial n-8 says n-1 != n-3
    settle
    n: accept
    => n: claim n-9 says n-1 = s-1
    => n: left to staff: n-2, n-4, s-2, s-4 (denial n-7)
    => n: claim n-10 says n-3 = s-3
    n: retract n-7
    => n: n-11 retracts n-7
    n: retract s-5
    => n: n-12 retracts s-5
    n: accept
    => n: left to staff: n-2, n-4, s-2, s-4 (retracted claim n-5)
    `)
}
