import ./game { Game }
import ./helpers { ann, at, bob, cy, game_with, left, right, sofa_game }
import ./socks { Seat, Wish }
import ./world { Action }

fn narrator(listener: Seat) -> Narrator { Narrator { listener, names: ["Ann", "Bob", "Cy"] } }

// Ann has stashed a sock under the sofa while Bob watched. Cy and a sock are behind the sofa.
fn after_stash() -> Game {
  var game = sofa_game([(right(:red), "a5"), (left(:blue), "d3")])
  _ = game.act(ann, :pick_up(Wish {}))
  _ = game.act(ann, :stash(Wish {}))
  game
}

test "the map leaves out the ferrets and socks that are behind furniture" {
  expect house_map(after_stash().view(ann)) == """
        a b c d e f g h i j k l m    F fridge
    1 | F #       # P #     W # # |  W wardrobe
    2 |   #       #   #           |  P piano
    3 |                   # #     |  B bed
    4 | .   # # #   . . . # # B   |  S sofa
    5 | * . . @ . . . 2 . . . . . |  D dresser
    6 |   # . . . # # #       # # |  T television
    7 |   # D # . . T #           |  A armchair
    8 |     . # . . .     # # A   |  L laundry
    9 |   .   # L . . #   C       |  C curtain
    @ you  1-5 ferret  * sock  # furniture  . in view
    """
}

test "the surroundings name what's in view" {
  game = after_stash()
  expect surroundings(game.view(ann), narrator(ann)) == """
    You're at d5 (the sofa), carrying nothing.
    You see Bob (2) at h5.
    Socks in view: right red at a5.
    """
}

test "the sock report has a line for every sock in the game" {
  lines = sock_report(after_stash().view(bob), narrator(bob)).lines().map(line => "{line}")
  expect lines.size == 1 + 12
  expect lines[1] == "  left red      in Ann's stash under the sofa in round 1"
  expect lines[2] == "  right red     on the floor at a5 in round 1"
  expect lines[3] == "  left blue     never seen"
}

test "the stash report says who was seen watching" {
  game = after_stash()
  expect stash_report(game.view(ann), narrator(ann))
    .ends_with("\n  Your stash under the sofa: left red. Known to Bob.")
  expect stash_report(game.view(bob), narrator(bob))
    .ends_with("\n  Ann's stash under the sofa: left red.")
  expect stash_report(game.view(cy), narrator(cy)) == "You know of no stashes."
}

test "a sock that was taken unseen is shown where it was, until the ferret looks there" {
  var game = after_stash()
  _ = game.act(ann, :run(at("d3")))
  _ = game.act(bob, :run(at("c5")))
  _ = game.act(bob, :run(at("a5")))
  _ = game.act(bob, :pick_up(Wish {}))
  game.pass(cy)
  remembered = "right red     on the floor at a5 in round 1"
  expect sock_report(game.view(ann), narrator(ann)).contains("{remembered}\n")
  expect house_map(game.view(ann)).contains("\n5 | *")

  _ = game.act(ann, :run(at("c5")))
  view = game.view(ann)
  expect sock_report(view, narrator(ann)).contains("{remembered}, but not there when you looked\n")
  expect not surroundings(view, narrator(ann)).contains("right red")
}

test "a lurker is shown as lurking from close by, and not at all from afar" {
  var game = after_stash()
  _ = game.act(ann, :lurk)
  expect surroundings(game.view(ann), narrator(ann)).starts_with("You're lurking at d5")
  expect surroundings(game.view(bob), narrator(bob)).contains("You see nobody.")
  expect house_map(game.view(bob)).contains("\n5 | * . . S . . . @ ")

  _ = game.act(bob, :run(at("f5")))
  expect surroundings(game.view(bob), narrator(bob)).contains("You see Ann (1) lurking at d5.")
}

test "a sock that stays in view was last seen when the ferret left, and not when it came" {
  var game = after_stash()
  for seat in [ann, bob, cy, ann, bob, cy] { game.pass(seat) }
  watched = "right red     on the floor at a5 in round 3\n"
  expect sock_report(game.view(ann), narrator(ann)).contains(watched)

  _ = game.act(ann, :run(at("d3")))
  report = sock_report(game.view(ann), narrator(ann))
  expect report.contains(watched)
  expect report.contains("left red      in your stash under the sofa in round 1\n")
}

// Ann is at the sofa, carrying a sock. Cy can see her, and Bob is behind the sofa. It's her turn.
fn before_stash() -> Game {
  var game = game_with(["d5", "c3", "h5"], [(left(:red), "d5")], last_round: 9)
  _ = game.act(ann, :pick_up(Wish {}))
  game
}

// The others pass until it's this ferret's turn.
fn Game.act_in_turn(edit self, seat: Seat, actions: [Action]) {
  for action in actions {
    while @turn.seat != seat { @pass(@turn.seat) }
    _ = @act(seat, action)
  }
}

fn stash_line(game: Game, seat: Seat) -> Text {
  stash_report(game.view(seat), narrator(seat)).cut_last('\n').1?.trim() else panic("no stashes")
}

test "a ferret that was seen sniffing is listed once, whether the stash was real or pretended" {
  var game = before_stash()
  (action, contents) = each((Action.stash(Wish {}), "left red"), (:pretend(Wish {}), "nothing"))
  game.act_in_turn(ann, [action])
  game.act_in_turn(bob, [:run(at("d5")), :sniff, :sniff])
  expect stash_line(game, ann)
    == "Your stash under the sofa: {contents}. Known to Cy. Sniffed by Bob."
  expect stash_line(game, cy) == "Ann's stash under the sofa: left red. Sniffed by Bob."
}

test "a sniff isn't listed if it came before the stash, wasn't seen, or was the owner's" {
  var game = before_stash()
  sniffing = each("before", "unseen", "by the owner")
  if sniffing == "before" {
    game.act_in_turn(bob, [:run(at("d5")), :sniff, :run(at("c3"))])
  }

  game.act_in_turn(ann, [:stash(Wish {})])
  if sniffing == "by the owner" { game.act_in_turn(ann, [:sniff]) }
  if sniffing == "unseen" {
    game.act_in_turn(ann, [:run(at("d3"))])
    game.act_in_turn(cy, [:run(at("i3"))])
    game.act_in_turn(bob, [:run(at("d5")), :sniff, :sniff])
  }

  expect stash_line(game, ann) == "Your stash under the sofa: left red. Known to Cy."
  expect stash_line(game, cy) == "Ann's stash under the sofa: left red."
}

test "sniffers are listed in the order that they were seen, and never to themselves" {
  var game = before_stash()
  game.act_in_turn(ann, [:stash(Wish {})])
  game.act_in_turn(cy, [:run(at("d5")), :sniff])
  expect stash_report(game.view(bob), narrator(bob)) == "You know of no stashes."
  game.act_in_turn(bob, [:run(at("d5")), :sniff])
  game.act_in_turn(cy, [:sniff, :raid(ann, Wish {})])
  expect stash_line(game, ann)
    == "Your stash under the sofa: nothing. Known to Cy and Bob. Sniffed by Cy and Bob."
  expect stash_line(game, bob) == "Ann's stash under the sofa: nothing. Known to Cy. Sniffed by Cy."
  expect stash_line(game, cy)
    == "Ann's stash under the sofa: nothing. Known to Bob. Sniffed by Bob."
}
