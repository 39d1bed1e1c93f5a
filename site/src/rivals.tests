const cloudy = Prospect { hint: :cloudy, gulls: 5 }

// It's Thursday, and each of the five neighbors has sent the same number of scouts.
fn thursday(colony: Colony, hint: Hint, scouts: Scouts, bluffs: Size = 0) -> Outlook {
  Outlook {
    colony,
    queens: 12,
    today: Prospect { hint, gulls: 5 },
    days_ahead: [cloudy, cloudy, cloudy],
    neighbors: List.filled(5, Neighbor { queens: 12, scouts, bluffs }),
    layout: :three_grounds,
    free_sites: Layout.three_grounds.sites,
  }
}

test "a better forecast brings out more scouts" {
  expect Hint.all.map(hint => choose_scouts(thursday(:kerb, hint, 0))) == [0, 0, 1, 2, 3]
}

test "Drain scouts in force on a day that it expects to be wet, and stays home" {
  outlook = thursday(:drain, :stormy, 1)
  expect choose_scouts(outlook) == 3 and choose_queens(outlook) == 0
}

test "an honest colony sends no more scouts than it has queens" {
  expect choose_scouts(Outlook { ..thursday(:kerb, :sunny, 0), queens: 1 }) == 1
  expect choose_scouts(Outlook { ..thursday(:kerb, :sunny, 0), queens: 0 }) == 0
}

test "a busy pavement draws Compost out, unless those scouts have lied before" {
  expect choose_queens(thursday(:compost, :cloudy, 0)) == 0
  expect choose_queens(thursday(:compost, :cloudy, 2)) == 12
  expect choose_queens(thursday(:compost, :cloudy, 2, bluffs: 1)) == 5
  expect choose_queens(thursday(:compost, :cloudy, 2, bluffs: 2)) == 0
}

test "on the same signs, Rockery risks fewer queens than Kerb" {
  expect choose_queens(thursday(:rockery, :bright, 1)) == 6
  expect choose_queens(thursday(:kerb, :bright, 1)) == 9
}

test "more scouts, or a better forecast, never make a rival launch fewer" (colony: Colony) {
  (i, scouts) = (each(0..4), each(0..3))
  launched = choose_queens(thursday(colony, Hint.all[i], scouts))
  expect choose_queens(thursday(colony, Hint.all[i], scouts + 1)) >= launched
  expect choose_queens(thursday(colony, Hint.all[i + 1], scouts)) >= launched
}

test "on Sunday every queen goes" (colony: Colony, hint: Hint) {
  expect choose_queens(Outlook { ..thursday(colony, hint, 0), days_ahead: [] }) == 12
}

test "a colony's scouts count for a half after one bluff, a third after two, and so on" {
  believed = List.filled_by(4, bluffs => {
    believed_scouts([Neighbor { queens: 12, scouts: 3, bluffs }], 20)
  })

  expect believed == [60, 30, 20, 15]
}

test "a colony's scouts count for less as its queens run out" {
  believed =
    [12, 6, 0].map(queens => believed_scouts([Neighbor { queens, scouts: 3, bluffs: 0 }], 20))
  expect believed == [60, 45, 30]
}

test "more gulls, or better days to come, make a rival launch fewer" {
  outlook = thursday(:kerb, :bright, 1)
  expect choose_queens(outlook) == 9
  expect choose_queens(Outlook { ..outlook, today: Prospect { hint: :bright, gulls: 7 } }) == 7
  sunny = Prospect { hint: :sunny, gulls: 5 }
  expect choose_queens(Outlook { ..outlook, days_ahead: [sunny, sunny, sunny] }) == 7
}

test "a better forecast marks a richer ground, or the roomiest if that's full" (colony: Colony) {
  expect Hint.all.map(hint => choose_mark(thursday(colony, hint, 0)))
    == [:lawn, :lawn, :lawn, :flowerbed, :patio]

  (sunny, cloudy_day) = (thursday(colony, :sunny, 0), thursday(colony, :cloudy, 0))
  expect choose_mark(Outlook { ..sunny, free_sites: Sites { lawn: 4, flowerbed: 3 } }) == :lawn
  expect choose_mark(Outlook { ..cloudy_day, free_sites: Sites { flowerbed: 3, patio: 3 } })
    == :patio
}

test "only Rockery and Drain leave their scouts' ground, and nobody is tied to one without scouts" {
  rivals = Colony.all[1..].map(colony => thursday(colony, :cloudy, 0))
  expect rivals.map(it => choose_ground(it, Ground.lawn)) == [:lawn, :lawn, :patio, :patio, :lawn]
  expect rivals.all(it => choose_ground(it, none) == :patio)
}

// Each neighbor has marked the Patio, and is given as its scouts and its past bluffs.
fn choice(queens: Queens, free_sites: Sites, on_patio: [(Int, Int)]) -> Ground {
  neighbors =
    on_patio.map(((scouts, bluffs)) => Neighbor { queens: 12, scouts, mark: Ground.patio, bluffs })
  most_promising(Outlook { ..thursday(:drain, :cloudy, 0), neighbors, free_sites }, queens)
}

test "a crowd spoils a ground's promise, and a tie goes to the richer" {
  sites = Sites { lawn: 20, patio: 3 }
  expect choice(6, sites, []) == :patio and choice(7, sites, []) == :lawn
  expect choice(2, sites, [(1, 0)]) == :patio and choice(3, sites, [(1, 0)]) == :lawn
  expect choice(3, sites, [(3, 3)]) == :patio and choice(3, sites, [(3, 2)]) == :lawn

  // Each colony's 8 ÷ 3 is rounded down by itself, so this crowd is 6 and not 7.
  expect choice(2, sites, [(2, 2), (2, 2)]) == :patio
}

test "a full ground is never the most promising, even with no crowd" (queens: Queens) {
  expect choice(queens, Sites { lawn: 1 }, []) == :lawn
}
