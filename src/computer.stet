// How a computer ferret plays. This module never sees the world, only the ferret's Outlook.
import random
import ./errand { Errand, Outlook, wish_for }
import ./house { Cell, Hideout }
import ./socks { Color, Sock, Stash }
import ./world { Action }

pub type Kind = sly | gentle

// How many more actions a sly ferret will spend to reach a hiding place that nobody knows it uses.
const secrecy_detour = 2
const pretense_chance = 0.4
const lurk_chance = 0.5

// What a computer ferret keeps in its head during one game, beside the Mind that any ferret has.
pub type Computer {
  kind: Kind,
  luck: random.Rng,
  unseen: Set<Cell> = Set.of(house.floor),
  unsniffed: Set<Hideout> = Set.of(Hideout.all),
  errand: Errand? = none,
  next_pretense: Sock? = none,
}
  claim if @kind is :gentle { @next_pretense is none and @errand?.may_raid != true }
  claim every method { @kind == old @kind }

pub fn Computer.new(kind: Kind, seed: Int) -> Computer { Computer { kind, luck: random.new(seed) } }

// Chooses the next action of the ferret's turn, or none to wait.
pub fn Computer.choose(edit self, outlook: Outlook) -> Action? {
  // A gentle ferret never sniffs, pretends, lurks or raids another's stash.
  claim if @kind is :gentle and result is some(action) {
    action is :run(_) | :pick_up(_) | :stash(_)
      or (action is :raid(owner, _) and owner == outlook.view.seat)
  }

  // No ferret raids for a sock that it has found to be gone, or that it never saw there.
  claim if result is some(:raid(owner, wish)) { outlook.expects_loot(owner, wish) }

  for cell in house.floor_in_sight[outlook.here()] { _ = @unseen.swap_remove(cell) }
  if @next_pretense.take() is some(sock) { return :pretend(wish_for(sock)) }

  // A ferret with a sock in its mouth sees its errand through.
  if outlook.mouthful().first() is some(sock) {
    return @run_errand(try (@errand else @best_of(@errands_for(sock.color), outlook)), outlook)
  }

  var errand = @best_errand(outlook, sock_count: 2) else @best_move(outlook)
  if errand is none {
    if @best_lookout(outlook) is some(spot) { return :run(spot) }

    // Odd socks come last, since two ferrets that each hoard one of a pair both go without.
    errand = @best_errand(outlook, sock_count: 1)
  }

  if errand is some(chosen) and @run_errand(chosen, outlook) is some(action) { return action }
  if @kind is :gentle { none } else { @pass_time(outlook, may_roam: errand is none) }
}

fn Computer.run_errand(edit self, errand: Errand, outlook: Outlook) -> Action? {
  proved require @kind is :sly or not errand.may_raid

  @errand = errand
  action = try errand.next_action(outlook)
  :stash(wish) = action else return action
  if @kind is :gentle or not outlook.is_watched(errand.hideout) { return action }
  elsewhere = @errand_after_pretense(errand, outlook) else return action
  if not @luck.chance(pretense_chance) { return action }

  // Tucking away just one of a pair would show that it was a pretense.
  @next_pretense = outlook.mouthful().get(1)
  @errand = elsewhere
  :pretend(wish)
}

// Where the ferret would take its socks if it only pretended here. It has to have the time, and it
// won't walk away from a sock's mate.
fn Computer.errand_after_pretense(self, errand: Errand, outlook: Outlook) -> Errand? {
  own = Stash { owner: outlook.view.seat, hideout: errand.hideout }
  if outlook.view.mind.socks_at(:stashed(own)).any(sock => sock.color == errand.color) {
    return none
  }

  time = outlook.time_left() - outlook.mouthful().size
  others =
    @errands_for(errand.color).filter(other => other != errand and other.length(outlook) <= time)
  @best_of(others, outlook)
}

// The best errand for a color of which the ferret can get just that many socks, and hasn't already
// got them in one stash.
fn Computer.best_errand(self, outlook: Outlook, sock_count: Int) -> Errand? {
  claim if result is some(errand) { errand.may_raid == (@kind is :sly) }

  colors = Color.all.filter(color => {
    finds = outlook.finds(color, may_raid: @kind is :sly)
    finds.size == sock_count and not outlook.is_gathered(finds)
  })

  errands = colors.flat_map(color => @errands_for(color))
  prove every errand in errands { errand.may_raid == (@kind is :sly) }
  @best_of(errands.filter(errand => errand.is_safe(outlook)), outlook)
}

// The best way to move socks out of a stash that another ferret knows of. A pair that's moved a
// turn at a time might be caught apart, so there has to be time for all of it.
fn Computer.best_move(self, outlook: Outlook) -> Errand? {
  claim if @kind is :gentle { result is none }

  if @kind is :gentle { return none }
  colors = Color.all.filter(color => {
    finds = outlook.finds(color, may_raid: true)
    stash = finds.first()?.stash else return false
    outlook.is_gathered(finds) and outlook.is_exposed(stash.hideout)
  })

  errands = colors.flat_map(color => @errands_for(color)).filter(errand => {
    is_secret = not outlook.is_exposed(errand.hideout) and not outlook.is_watched(errand.hideout)
    is_secret and errand.length(outlook) <= outlook.time_left()
  })

  @best_of(errands, outlook)
}

fn Computer.errands_for(self, color: Color) -> List<Errand> {
  claim every errand in result { errand.may_raid == (@kind is :sly) }

  Hideout.all.map(hideout => Errand { color, hideout, may_raid: @kind is :sly })
}

fn Computer.best_of(self, errands: [Errand], outlook: Outlook) -> Errand? {
  claim if result is some(errand) { errands.has(errand) }

  errands.min_by(errand => {
    is_shunned = @kind is :sly and outlook.is_exposed(errand.hideout)
    errand.length(outlook) + if is_shunned { secrecy_detour } else { 0 }
  })
}

// The square that shows the most unseen floor for each run that it takes to get there.
fn Computer.best_lookout(self, outlook: Outlook) -> Cell? {
  if @unseen.is_empty() { return none }
  house.floor.filter(spot => spot != outlook.here()).max_by(spot => {
    F64(house.floor_in_sight[spot].count(cell => @unseen.has(cell))) / F64(outlook.runs_to(spot))
  })
}

// What a sly ferret does with nothing better to do. It may not roam if it's only waiting for a
// fresh turn to take a sock.
fn Computer.pass_time(edit self, outlook: Outlook, may_roam: Bool) -> Action? {
  claim result is not some(:raid(_, _))

  if outlook.here().hideout() is some(hideout) and @unsniffed.swap_remove(hideout) { return :sniff }

  // Lurking ends a turn, so a ferret that could roam saves it for its last action.
  is_tempted = not may_roam or (outlook.turn.actions_left == 1 and @luck.chance(lurk_chance))
  if is_tempted and outlook.can_lurk_near_hideout() { return :lurk }
  if not may_roam { return none }

  if @unsniffed.is_empty() { @unsniffed = Set.of(Hideout.all) }
  spots = @unsniffed.map(hideout => hideout.cell()).filter(spot => spot != outlook.here())
  :run(try spots.min_by(spot => outlook.runs_to(spot)))
}
