import ./helpers { ann, bob, cy }
import ./senses { Observation }
import ./socks { Stash }
import ./world { Deed }

// Sentences that must never be confused, as they read to Ann when the second ferret has this name.
fn sentences_about(name: Str) -> List<Text> {
  narrator = Narrator { listener: ann, names: ["Ann", capitalized(name), "Cy"] }
  var sentences = List<Text>()
  for actor in [ann, bob, cy] {
    for owner in [ann, bob] {
      deed = Deed.raided(Stash { owner, hideout: :sofa }, none)
      unwatched = Observation { actor, deed }
      sentences.push(narrator.narrate(unwatched).lower_ascii())
      sentences.push(narrator.narrate(Observation { ..unwatched, watchers: [bob] }).lower_ascii())
    }
  }

  sentences
}

test "a watcher can't pass for nobody" {
  var party = Party("den")
  expect party.join(ClientId(bob), "nobody") fails Refused { reason: "That name is taken." }
}

test "no word of the news can be taken as a name that changes its meaning" {
  words =
    Set.of(sentences_about("bob").flat_map(sentence => sentence.words().map(word => "{word}")))
  for name in words.keys().filter_map(word => Name.of(word.trim_chars("."))) {
    var party = Party("den")
    party.join(ClientId(ann), "ann")
    party.join(ClientId(cy), "cy")
    party.join(ClientId(bob), name) catch _ { continue }
    sentences = sentences_about(name)
    expect Set.of(sentences).size == sentences.size
  }
}
