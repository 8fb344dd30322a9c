// How a computer ferret plays. This module never sees the world, only the ferret's Outlook.
import ./errand { Errand, Outlook }
import ./house { Cell, Hideout }
import ./socks { Color }
import ./world { Action }

pub type Kind = sly | gentle

// What a computer ferret keeps in its head during one game, beside the Mind that any ferret has.
pub type Computer { kind: Kind, unseen: Set<Cell> = Set.of(house.floor), errand: Errand? = none }

pub fn Computer.new(kind: Kind) -> Computer { Computer { kind } }

// Chooses the next action of the ferret's turn, or none to wait.
pub fn Computer.choose(edit self, outlook: Outlook) -> Action? {
  for cell in house.floor_in_sight[outlook.here()] { _ = @unseen.swap_remove(cell) }

  // A ferret with a sock in its mouth sees its errand through.
  if outlook.mouthful().first() is some(sock) {
    return @run_errand(@errand else @errand_for(sock.color, outlook), outlook)
  }

  // Odd socks come last, since two ferrets that each hoard one of a pair both go without.
  if @best_errand(outlook, sock_count: 2) is some(errand) { return @run_errand(errand, outlook) }
  if @best_lookout(outlook) is some(spot) { return :run(spot) }
  @run_errand(try @best_errand(outlook, sock_count: 1), outlook)
}

fn Computer.run_errand(edit self, errand: Errand, outlook: Outlook) -> Action? {
  @errand = errand
  errand.next_action(outlook)
}

fn errands_for(color: Color) -> List<Errand> {
  Hideout.all.map(hideout => Errand { color, hideout })
}

fn Computer.errand_for(self, color: Color, outlook: Outlook) -> Errand {
  errands_for(color).min_by(errand => errand.length(outlook)) else panic("there are hiding places")
}

// The best errand for a color of which the ferret can get just that many socks, and hasn't already
// got them in one stash.
fn Computer.best_errand(self, outlook: Outlook, sock_count: Int) -> Errand? {
  Color.all
    .filter(color => outlook.finds(color).size == sock_count and not outlook.is_gathered(color))
    .flat_map(errands_for)
    .filter(errand => errand.is_safe(outlook))
    .min_by(errand => errand.length(outlook))
}

// The square that shows the most unseen floor for each run that it takes to get there.
fn Computer.best_lookout(self, outlook: Outlook) -> Cell? {
  if @unseen.is_empty() { return none }
  house.floor.filter(spot => spot != outlook.here()).max_by(spot => {
    F64(house.floor_in_sight[spot].count(cell => @unseen.has(cell))) / F64(outlook.runs_to(spot))
  })
}
