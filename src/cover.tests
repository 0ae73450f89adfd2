type Need = Int where 0 <= it <= 3
data Person { speaks: [Bool; 4], was_away: Bool, is_away: Bool }

fn skills_of(person: Person) -> LanguageSet {
  var skills = no_languages
  for language in 0..4 { skills[language] = person.speaks[language] }
  skills
}

fn widened(few: [Need; 4]) -> Needs {
  var needs: Needs = [0; max_languages]
  for language in 0..4 { needs[language] = few[language] }
  needs
}

// How many required places are empty, in all languages.
fn Cover.missing(self, needs: Needs) -> Int { needs.sum() - @posts.count(post => post is :on(_)) }

// By Hall's theorem, the places that have to stay empty are the most by which any group of
// languages needs more agents than speak one of them.
fn least_missing(people: [Person], needs: [Need; 4]) -> Int {
  var most = 0
  for bits in 0..16 {
    group = [0, 1, 2, 3].filter(language => ((bits >> language) & 1) == 1)
    speakers =
      people.count(person => not person.is_away and group.any(language => person.speaks[language]))
    most = max(most, group.sum(language => needs[language]) - speakers)
  }

  most
}

test "as many places are filled as can be, whatever the posts were before" (
  people: List<Person>,
  earlier: [Need; 4],
  needs: [Need; 4],
) {
  var cover = Cover(people.map(skills_of))
  cover.assign(widened(earlier), people.map(person => person.was_away))
  cover.assign(widened(needs), people.map(person => person.is_away))

  expect cover.missing(widened(needs)) == least_missing(people, needs)
  for language in 0..4 { expect cover.staffed(language) <= needs[language] }
  for agent, person in people { expect (cover.posts[agent] is :away) == person.is_away }
}

test "an agent is relieved exactly when no more places would be empty without them" (
  people: List<Person>,
  needs: [Need; 4],
) {
  var cover = Cover(people.map(skills_of))
  cover.assign(widened(needs), people.map(person => person.is_away))

  for agent in 0..people.size {
    others = people[..agent] + people[agent + 1..]
    expect cover.relieve(agent) == (least_missing(others, needs) == least_missing(people, needs))
  }
}

test "a shortfall doesn't move to another language when a relieved agent leaves" (
  people: List<Person>,
  needs: [Need; 4],
) {
  var before = Cover(people.map(skills_of))
  before.assign(widened(needs), List.filled(people.size, false))

  for agent in 0..people.size {
    if not before.relieve(agent) { continue }
    var after = Cover(people.map(skills_of))
    after.assign(widened(needs), List.filled_by(people.size, other => other == agent))
    for language in 0..4 { expect after.staffed(language) == before.staffed(language) }
  }
}

test "a place is filled by a chain of moves through every language" {
  // Each agent speaks their own language and the one before it. Only the last agent is spare.
  skills = List.filled_by(max_languages + 1, agent => {
    var speaks = no_languages
    for language in max(agent - 1, 0)..min(agent + 1, max_languages) { speaks[language] = true }
    speaks
  })

  var cover = Cover(skills)
  cover.assign([1; max_languages], List.filled(skills.size, false))
  expect cover.relieve(0)
  for agent in 1..skills.size { expect cover.posts[agent] == :on(agent - 1) }
}
