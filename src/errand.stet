// How a computer ferret gets the socks of one color into one stash of its own.
import ./game { Turn, View, actions_per_turn, min_rounds }
import ./house { Cell, Hideout }
import ./socks { Color, Place, Seat, Side, Sock, Stash, Wish }
import ./world { Action, max_carried, steps_per_run }

// All that a computer ferret is told on its turn, which is what `look`, `socks` and `stashes` show.
pub data Outlook { view: View, turn: Turn }

pub fn Outlook.here(self) -> Cell { @view.ferret.at }

pub fn Outlook.mouthful(self) -> List<Sock> { @view.mind.socks_at(:carried(@view.seat)) }

// How many actions the ferret is sure to have before the humans come home.
pub fn Outlook.time_left(self) -> Int {
  @turn.actions_left + actions_per_turn * max(min_rounds - @turn.round, 0)
}

// Whether a ferret in view could see the hiding place being used.
pub fn Outlook.is_watched(self, hideout: Hideout) -> Bool {
  @view.others_in_view.any(((_, other)) => house.is_in_sight(other.at, hideout.cell()))
}

// Whether the ferret has seen another watch, raid or sniff at its own stash there.
pub fn Outlook.is_exposed(self, hideout: Hideout) -> Bool {
  visitors = @view.mind.stashes.get(Stash { owner: @view.seat, hideout }) else return false
  visitors.witnesses.any(seat => seat != @view.seat) or not visitors.sniffers.is_empty()
}

pub fn Outlook.can_lurk_near_hideout(self) -> Bool {
  not @view.ferret.is_lurking
    and house.floor_in_sight[@here()].any(cell => cell != @here() and cell.hideout() is not none)
}

// Whether the ferret believes that such a sock is in a stash of that owner's, where it stands.
pub spec fn Outlook.expects_loot(self, owner: Seat, wish: Wish) -> Bool {
  any sock: Sock, hideout: Hideout {
    wish.matches(sock)
      and hideout.cell() == @here()
      and @view.mind.believes(sock, :stashed(Stash { owner, hideout }))
  }
}

pub fn Outlook.runs_to(self, goal: Cell) -> Int { runs_between(@here(), goal) }

fn runs_between(start: Cell, goal: Cell) -> Int {
  house.steps_between(start, goal).ceil_div(steps_per_run)
}

// A sock that the ferret believes it can get, from a stash or else from the floor.
pub data Find { sock: Sock, at: Cell, stash: Stash? = none }

// The socks of a color that the ferret could go and get, with the nearest first.
pub fn Outlook.finds(self, color: Color, may_raid: Bool) -> List<Find> {
  Side.all
    .filter_map(side => @find(Sock { color, side }))
    .filter(find => may_raid or find.stash is none or find.stash?.owner == @view.seat)
    .sorted_by(find => house.steps_between(@here(), find.at))
}

fn Outlook.find(self, sock: Sock) -> Find? {
  sighting = try @view.mind.sightings.get(sock)
  if sighting.is_gone { return none }
  match sighting.place {
    :floor(at) => Find { sock, at }
    :stashed(stash) => Find { sock, at: stash.hideout.cell(), stash }
    :carried(_) => none
  }
}

// Whether the finds are all in one stash of the ferret's own.
pub fn Outlook.is_gathered(self, finds: [Find]) -> Bool {
  finds.all(find => find.stash?.owner == @view.seat and find.stash == finds[0].stash)
}

fn Find.take_action(self) -> Action {
  if @stash is some(stash) {
    :raid(stash.owner, wish_for(@sock))
  } else {
    :pick_up(wish_for(@sock))
  }
}

pub fn wish_for(sock: Sock) -> Wish { Wish { color: sock.color, side: sock.side } }

// Which socks to gather, and where. The steps are worked out afresh for each action, so an errand
// follows whatever the ferret learns on the way.
pub data Errand { color: Color, hideout: Hideout, may_raid: Bool }

// The finds that aren't yet where the errand wants them.
fn Errand.strays(self, outlook: Outlook) -> List<Find> {
  goal = Stash { owner: outlook.view.seat, hideout: @hideout }
  outlook.finds(@color, @may_raid).filter(find => find.stash != goal)
}

// How many actions it takes to collect the finds in order, and stash them with what's carried.
fn Errand.trip_length(self, outlook: Outlook, finds: [Find]) -> Int {
  var length = outlook.mouthful().size + 2 * finds.size, at = outlook.here()
  for find in finds {
    length += runs_between(at, find.at)
    at = find.at
  }

  length + runs_between(at, @hideout.cell())
}

pub fn Errand.length(self, outlook: Outlook) -> Int { @trip_length(outlook, @strays(outlook)) }

// Whether it can be done with no risk of being caught with a sock. Once the humans are due, that
// means taking, carrying and stashing each sock within one turn.
pub fn Errand.is_safe(self, outlook: Outlook) -> Bool {
  @length(outlook) <= outlook.time_left()
    or @strays(outlook).all(find => runs_between(find.at, @hideout.cell()) <= 1)
}

// Returns none to wait for a fresh turn, if this one is too far gone to get a sock stashed.
pub fn Errand.next_action(self, outlook: Outlook) -> Action? {
  claim result is none | some(:run(_) | :pick_up(_) | :stash(_) | :raid(_, _))
  claim if result is some(:raid(owner, wish)) {
    outlook.expects_loot(owner, wish) and (@may_raid or owner == outlook.view.seat)
  }

  mouthful = outlook.mouthful()
  if @strays(outlook).first() is some(find) and mouthful.size < max_carried {
    has_time = @trip_length(outlook, [find]) <= outlook.time_left()
    if find.at == outlook.here() {
      if has_time { return find.take_action() }
    } else if has_time or mouthful.is_empty() {
      return :run(find.at)
    }
  }

  sock = try mouthful.first()
  if outlook.here() == @hideout.cell() { :stash(wish_for(sock)) } else { :run(@hideout.cell()) }
}
