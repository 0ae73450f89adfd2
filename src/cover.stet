// Decides which language each agent counts toward at one moment, so that as many of the required
// places are filled as can be. Agents and languages are known by their positions.
import ./names { max_languages }

pub type LanguageIndex = Int where 0 <= it < max_languages
pub type LanguageSet = [Bool; max_languages]
pub type Needs = [Size; max_languages]

pub const no_languages: LanguageSet = [false; max_languages]

// An agent has one post, so they can't fill places in two languages. One who's spare is at work,
// but no language needs them.
pub type Post = away | spare | on(LanguageIndex)

pub type Cover {
  pub readonly skills: List<LanguageSet>,
  pub readonly posts: List<Post>,

  // The languages in which a search has failed, so that later ones can skip them.
  exhausted: LanguageSet = no_languages,
}
  claim @posts.size == @skills.size

  // Nobody counts toward a language that they don't speak.
  claim every agent, post in @posts {
    if post is :on(language) { @skills[agent][language] }
  }

// Everyone is away until `assign` is called.
pub fn Cover.new(take skills: List<LanguageSet>) -> Cover {
  Cover { posts: List.filled(skills.size, Post.away), skills }
}

// How many of a language's required places are filled.
pub fn Cover.staffed(self, language: LanguageIndex) -> Size {
  @posts.count(post => post == :on(language))
}

// No language has gained or lost an agent.
pub spec fn Cover.is_staffed_as(self, other: Cover) -> Bool {
  every language: LanguageIndex { @staffed(language) == other.staffed(language) }
}

// The same agents are at work, with the same skills.
pub spec fn Cover.has_agents_of(self, other: Cover) -> Bool {
  @skills == other.skills
    and every agent in 0..@posts.size { (@posts[agent] is :away) == (other.posts[agent] is :away) }
}

// How many required places are empty, in all languages.
pub fn Cover.missing(self, needs: Needs) -> Int {
  needs.sum() - @posts.count(post => post is :on(_))
}

// Fills as many places as possible. It starts from the present posts, so going from one minute to
// the next is cheap. In a new Cover, the earlier language gets an agent that two of them need.
pub fn Cover.assign(edit self, needs: Needs, is_away: [Bool]) {
  require is_away.size == @posts.size
  claim @skills == old @skills
  claim every agent in 0..@posts.size { (@posts[agent] is :away) == is_away[agent] }

  @exhausted = no_languages
  var vacancies = needs
  for agent in 0..@posts.size {
    if is_away[agent] {
      @posts[agent] = :away
    } else if @posts[agent] is :on(language) and vacancies[language] > 0 {
      vacancies[language] -= 1
    } else {
      @posts[agent] = :spare
    }
  }

  for language in 0..max_languages { @fill(language, vacancies[language]) }
}

fn Cover.fill(edit self, language: LanguageIndex, vacancies: Size) {
  claim @has_agents_of(old self)

  // `recruit` would find the spare agents too, but with a pass for each.
  var left = vacancies
  for agent in 0..@posts.size {
    if left == 0 { return }
    if @posts[agent] is :spare and @skills[agent][language] {
      @posts[agent] = :on(language)
      left -= 1
    }
  }

  while left > 0 and @recruit(language) { left -= 1 }
}

// Makes an agent spare, if others can be moved to fill their place. Returns whether no language
// needs them now.
pub fn Cover.relieve(edit self, agent: Size) -> Bool {
  require agent < @posts.size
  claim @is_staffed_as(old self) and @has_agents_of(old self)
  claim if result { @posts[agent] is not :on(_) }

  :on(language) = @posts[agent] else return true
  if not @recruit(language) { return false }
  @posts[agent] = :spare
  true
}

pub fn Cover.dismiss(edit self, agent: Size) {
  require agent < @posts.size and @posts[agent] is not :on(_)
  claim @is_staffed_as(old self)

  @posts[agent] = :away
}

// Gives a language one more agent, if that can be done at no cost to the others.
fn Cover.recruit(edit self, language: LanguageIndex) -> Bool {
  claim @has_agents_of(old self)
  claim every other: LanguageIndex {
    @staffed(other) == (old self).staffed(other) + if result and other == language { 1 } else { 0 }
  }

  claim every agent, post in old @posts {
    if post == :on(language) { @posts[agent] == post }
  }

  var visited = @exhausted
  if not visited[language] and @search(language, edit visited) { return true }
  @exhausted = visited
  false
}

// Takes a spare agent, or else one whose own language can find a replacement in the same way. This
// is the search for an augmenting path in a bipartite matching.
fn Cover.search(edit self, language: LanguageIndex, edit visited: LanguageSet) -> Bool {
  require not visited[language]
  claim @has_agents_of(old self)
  claim if not result { @posts == old @posts }
  claim every other: LanguageIndex {
    @staffed(other) == (old self).staffed(other) + if result and other == language { 1 } else { 0 }
  }

  claim every other: LanguageIndex {
    if (old visited)[other] { visited[other] }
  }

  // The agents of the languages that are being searched for stay where they are.
  claim every agent, post in old @posts {
    if post is :on(own) and (own == language or (old visited)[own]) { @posts[agent] == post }
  }

  visited[language] = true
  for agent in 0..@posts.size {
    if @posts[agent] is :spare and @skills[agent][language] {
      @posts[agent] = :on(language)
      return true
    }
  }

  for agent in 0..@posts.size {
    invariant @posts == old @posts and @skills == old @skills and visited[language]

    :on(other) = @posts[agent] else continue

    // allow(may-not-terminate): each level visits a new language, so there are 32 at most.
    if @skills[agent][language] and not visited[other] and @search(other, edit visited) {
      @posts[agent] = :on(language)
      return true
    }
  }

  false
}
