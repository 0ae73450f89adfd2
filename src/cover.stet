// Decides which language each agent counts toward at one moment, so that as many of the required
// places are filled as can be. Agents and languages are known by their positions.
part cover_proof

import ./names { max_languages }

pub type LanguageIndex = Int where 0 <= it < max_languages
pub type LanguageSet = [Bool; max_languages]
pub type Needs = [Size; max_languages]

pub const no_languages: LanguageSet = [false; max_languages]

// An agent has one post, so they can't fill places in two languages. One who's spare is at work,
// but no language needs them.
pub type Post = away | spare | on(LanguageIndex)

pub type Cover {
  pub readonly skills: List<LanguageSet>,
  pub readonly posts: List<Post>,

  // The languages in which a search has failed, so that later ones can skip them.
  exhausted: LanguageSet = no_languages,
}
  claim @posts.size == @skills.size

  // Nobody counts toward a language that they don't speak.
  claim every agent, post in @posts {
    if post is :on(language) { @skills[agent][language] }
  }

  // That's why a search can skip them.
  claim every language: LanguageIndex {
    if @exhausted[language] { keeps_speakers(@skills, @posts, language, @exhausted) }
  }

// Everyone at work who speaks the language fills a place in one of the group's languages.
spec fn keeps_speakers(
  skills: [LanguageSet],
  posts: [Post],
  language: LanguageIndex,
  group: LanguageSet,
) -> Bool {
  skills.size == posts.size and every agent, post in posts {
    if skills[agent][language] { post is :away or is_in(post, group) }
  }
}

spec fn is_in(post: Post, group: LanguageSet) -> Bool { post is :on(language) and group[language] }

// Everyone is away until `assign` is called.
pub fn Cover.new(take skills: List<LanguageSet>) -> Cover {
  Cover { posts: List.filled(skills.size, Post.away), skills }
}

// How many of a language's required places are filled.
pub fn Cover.staffed(self, language: LanguageIndex) -> Size {
  @posts.count(post => post == :on(language))
}

// No language has gained or lost an agent.
pub spec fn Cover.is_staffed_as(self, other: Cover) -> Bool {
  every language: LanguageIndex { @staffed(language) == other.staffed(language) }
}

// The same agents are at work, with the same skills.
pub spec fn Cover.has_agents_of(self, other: Cover) -> Bool {
  @skills == other.skills
    and every agent in 0..@posts.size { (@posts[agent] is :away) == (other.posts[agent] is :away) }
}

// No language has more than it needs, and one that has less can't get any more.
pub spec fn Cover.is_best_for(self, needs: Needs) -> Bool {
  every language: LanguageIndex {
    @staffed(language) == needs[language]
      or (@staffed(language) < needs[language] and @exhausted[language])
  }
}

// Fills as many places as possible. It starts from the present posts, so going from one minute to
// the next is cheap. In a new Cover, the earlier language gets an agent that two of them need.
pub fn Cover.assign(edit self, needs: Needs, is_away: [Bool]) {
  require is_away.size == @posts.size
  claim @skills == old @skills
  claim every agent in 0..@posts.size { (@posts[agent] is :away) == is_away[agent] }
  claim @is_best_for(needs)

  @exhausted = no_languages
  var vacancies = needs
  for agent in 0..@posts.size {
    invariant every language: LanguageIndex {
      @posts[..agent].count(post => post == :on(language)) + vacancies[language] == needs[language]
    }

    if is_away[agent] {
      @posts[agent] = :away
    } else if @posts[agent] is :on(language) and vacancies[language] > 0 {
      vacancies[language] -= 1
    } else {
      @posts[agent] = :spare
    }
  }

  for language in 0..max_languages {
    invariant every done in 0..language {
      @staffed(done) == needs[done] or (@staffed(done) < needs[done] and @exhausted[done])
    }

    invariant every later in language..max_languages {
      @staffed(later) + vacancies[later] == needs[later]
    }

    @fill(language, vacancies[language])
  }
}

fn Cover.fill(edit self, language: LanguageIndex, vacancies: Size) {
  claim @has_agents_of(old self)
  claim every other: LanguageIndex {
    if other != language { @staffed(other) == (old self).staffed(other) }
  }

  claim @staffed(language) <= (old self).staffed(language) + vacancies
  claim @staffed(language) == (old self).staffed(language) + vacancies or @exhausted[language]
  claim every other: LanguageIndex {
    if (old @exhausted)[other] { @exhausted[other] }
  }

  // `recruit` would find the spare agents too, but with a pass for each.
  var left = vacancies
  for agent in 0..@posts.size {
    invariant every other: LanguageIndex {
      @staffed(other)
        == (old self).staffed(other) + if other == language { vacancies - left } else { 0 }
    }

    if left == 0 { return }
    if @posts[agent] is :spare and @skills[agent][language] {
      @posts[agent] = :on(language)
      left -= 1
    }
  }

  while left > 0 and @recruit(language) {
    invariant every other: LanguageIndex {
      @staffed(other)
        == (old self).staffed(other) + if other == language { vacancies - left } else { 0 }
    }

    left -= 1
  }
}

// Makes an agent spare, if others can be moved to fill their place. Returns whether no language
// needs them now.
pub fn Cover.relieve(edit self, agent: Size) -> Bool {
  require agent < @posts.size
  claim @is_staffed_as(old self) and @has_agents_of(old self)
  claim if result { @posts[agent] is not :on(_) }

  :on(language) = @posts[agent] else return true
  if not @recruit(language) { return false }
  @posts[agent] = :spare
  true
}

pub fn Cover.dismiss(edit self, agent: Size) {
  require agent < @posts.size and @posts[agent] is not :on(_)
  claim @is_staffed_as(old self)

  @posts[agent] = :away
}

// Gives a language one more agent, if that can be done at no cost to the others.
fn Cover.recruit(edit self, language: LanguageIndex) -> Bool {
  claim @has_agents_of(old self)
  claim result or @exhausted[language]
  claim every other: LanguageIndex {
    if (old @exhausted)[other] { @exhausted[other] }
  }

  claim every other: LanguageIndex {
    @staffed(other) == (old self).staffed(other) + if result and other == language { 1 } else { 0 }
  }

  claim every agent, post in old @posts {
    if post == :on(language) { @posts[agent] == post }
  }

  var visited = @exhausted
  if not visited[language] and @search(language, edit visited) { return true }
  @exhausted = visited
  false
}

// Takes a spare agent, or else one whose own language can find a replacement in the same way. This
// is the search for an augmenting path in a bipartite matching.
fn Cover.search(edit self, language: LanguageIndex, edit visited: LanguageSet) -> Bool {
  require not visited[language]
  proved require every other: LanguageIndex {
    if @exhausted[other] { visited[other] }
  }

  claim @exhausted == old @exhausted
  claim @has_agents_of(old self)
  claim if not result { @posts == old @posts }
  claim every other: LanguageIndex {
    @staffed(other) == (old self).staffed(other) + if result and other == language { 1 } else { 0 }
  }

  claim every other: LanguageIndex {
    if (old visited)[other] { visited[other] }
  }

  // A search that fails has tried everyone who speaks a language that it visited.
  claim every other: LanguageIndex {
    if not result and visited[other] and not (old visited)[other] {
      keeps_speakers(@skills, @posts, other, visited)
    }
  }

  claim visited[language]

  // The agents of the languages that are being searched for stay where they are.
  claim every agent, post in old @posts {
    if post is :on(own) and (own == language or (old visited)[own]) { @posts[agent] == post }
  }

  visited[language] = true
  for agent in 0..@posts.size {
    if @posts[agent] is :spare and @skills[agent][language] {
      @posts[agent] = :on(language)
      return true
    }
  }

  for agent in 0..@posts.size {
    invariant @posts == old @posts and @skills == old @skills and visited[language]

    invariant every other: LanguageIndex {
      if other != language and visited[other] and not (old visited)[other] {
        keeps_speakers(@skills, @posts, other, visited)
      }
    }

    :on(other) = @posts[agent] else continue

    // allow(may-not-terminate): each level visits a new language, so there are 32 at most.
    if @skills[agent][language] and not visited[other] and @search(other, edit visited) {
      @posts[agent] = :on(language)
      return true
    }
  }

  false
}
