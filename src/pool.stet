// A pool is a group of languages that compete for the same agents: none of them could fill another
// place, and they're linked by agents at work who speak two. An absence only affects its own pool.
import ./cover { Cover, LanguageIndex, LanguageSet, Needs, no_languages }
import ./names { max_languages }

// How many places are empty in the pool of an agent who can't be relieved.
pub fn empty_places(cover: Cover, needs: Needs, agent: Size) -> Int {
  var spoken_on = [no_languages; max_languages], spoken_by_spares = no_languages, empty = needs
  for other, post in cover.posts {
    match post {
      :on(language) => {
        add_all(edit spoken_on[language], cover.skills[other])
        empty[language] -= 1
      }
      :spare => add_all(edit spoken_by_spares, cover.skills[other])
      :away => {}
    }
  }

  can_recruit = reach(language => spoken_by_spares[language], (from, to) => spoken_on[from][to])
  pool = reach(
    language => cover.posts[agent] == :on(language),
    (from, to) => (spoken_on[from][to] or spoken_on[to][from]) and not can_recruit[to],
  )

  List.filled_by(max_languages, language => if pool[language] { empty[language] } else { 0 }).sum()
}

fn add_all(edit languages: LanguageSet, more: LanguageSet) {
  for language in 0..max_languages { languages[language] = languages[language] or more[language] }
}

// The starting languages, and all that a chain of links leads to.
fn reach(
  is_start: fn(LanguageIndex) -> Bool,
  is_linked: fn(LanguageIndex, LanguageIndex) -> Bool,
) -> LanguageSet {
  var reached = no_languages, next = List<LanguageIndex>()
  for language in 0..max_languages {
    if is_start(language) { next.push(language) }
  }

  while next.pop() is some(from) {
    if reached[from] { continue }
    reached[from] = true
    for to in 0..max_languages {
      if is_linked(from, to) { next.push(to) }
    }
  }

  reached
}
