// Says which actions are refused, and why, from one ferret's position and memory alone. A refusal
// is free, so it would be a free search if it depended on anything else. Only claims use this
// module.
import ./house { Cell }
import ./mind { Mind }
import ./socks { Place, Seat, Sock, Stash, Wish }
import ./world { Action, Ferret, Refusal }

// Why the action is refused on this ferret's own turn, or none if it has to be allowed.
pub spec fn refusal(seat: Seat, ferret: Ferret, mind: Mind, action: Action) -> Refusal? {
  here = ferret.at
  match action {
    :run(goal) if goal == here => :already_there
    :run(goal) if house.route(here, goal) is none => :no_way_there
    :pick_up(_) if has_full_mouth(seat, mind) => :mouth_full
    :pick_up(wish) if not expects(mind, wish, :floor(here)) => :not_on_floor
    :stash(wish) | :pretend(wish) if not expects(mind, wish, :carried(seat)) => :not_carried
    :stash(_) | :pretend(_) | :raid(_, _) | :sniff if here.hideout() is none => :no_hideout
    :raid(_, _) if has_full_mouth(seat, mind) => :mouth_full
    :raid(owner, _) if not knows_stash_at(mind, owner, here) => :unknown_stash
    :lurk if ferret.is_lurking => :already_lurking
    else => none
  }
}

// Whether the ferret believes that such a sock is in the place.
spec fn expects(mind: Mind, wish: Wish, place: Place) -> Bool {
  any sock: Sock { wish.matches(sock) and mind.believes(sock, place) }
}

spec fn has_full_mouth(seat: Seat, mind: Mind) -> Bool {
  any a: Sock, b: Sock {
    a != b and mind.believes(a, :carried(seat)) and mind.believes(b, :carried(seat))
  }
}

spec fn knows_stash_at(mind: Mind, owner: Seat, cell: Cell) -> Bool {
  cell.hideout() is some(hideout) and mind.knows(Stash { owner, hideout })
}
