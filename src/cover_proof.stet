// Why no assignment, however it was found, fills more places than `Cover.assign` does.
part of cover

// The posts only use agents who aren't away, in languages that they speak, and no language gets
// more than it needs.
pub spec fn is_assignment(
  posts: [Post],
  skills: [LanguageSet],
  is_away: [Bool],
  needs: Needs,
) -> Bool {
  posts.size == skills.size
    and is_away.size == skills.size
    and every agent, post in posts {
      if post is :on(language) { skills[agent][language] and not is_away[agent] }
    }
    and every language: LanguageIndex {
      posts.count(post => post == :on(language)) <= needs[language]
    }
}

pub spec fn places_filled(posts: [Post]) -> Int { posts.count(post => post is :on(_)) }

pub proof fn no_assignment_is_better(best: Cover, needs: Needs, is_away: [Bool], other: [Post]) {
  require best.is_best_for(needs) and is_assignment(other, best.skills, is_away, needs)
  require every agent, post in best.posts {
    if post is :away { is_away[agent] }
  }

  claim places_filled(other) <= places_filled(best.posts)

  // The exhausted languages have all who speak them, and each of the others is full.
  group = best.exhausted
  compare_inside(other, best.posts, group)
  compare_outside(other, best.posts, group, max_languages)
  split_places(other, group)
  split_places(best.posts, group)
}

pub proof fn same_staffing_fills_as_many(one: Cover, other: Cover) {
  require one.skills == other.skills and one.is_staffed_as(other)
  claim places_filled(other.posts) <= places_filled(one.posts)

  compare_outside(other.posts, one.posts, no_languages, max_languages)
  split_places(one.posts, no_languages)
  split_places(other.posts, no_languages)  // Both totals are sums over the languages.
}

// The places that are filled in the languages before `end`, apart from the group's.
spec fn filled_outside(posts: [Post], group: LanguageSet, end: Int) -> Int {
  posts.count(post => post is :on(language) and language < end and not group[language])
}

proof fn split_places(posts: [Post], group: LanguageSet) {
  claim places_filled(posts)
    == posts.count(post => is_in(post, group)) + filled_outside(posts, group, max_languages)
}

proof fn compare_inside(fewer: [Post], more: [Post], group: LanguageSet) {
  require fewer.size == more.size
  require every agent, post in fewer {
    if is_in(post, group) { is_in(more[agent], group) }
  }

  claim fewer.count(post => is_in(post, group)) <= more.count(post => is_in(post, group))
}

proof fn add_language(posts: [Post], group: LanguageSet, language: LanguageIndex) {
  claim filled_outside(posts, group, language + 1)
    == filled_outside(posts, group, language)
      + if group[language] { 0 } else { posts.count(post => post == :on(language)) }
}

proof fn compare_outside(fewer: [Post], more: [Post], group: LanguageSet, end: Int) {
  require 0 <= end <= max_languages
  require every language: LanguageIndex {
    group[language]
      or fewer.count(post => post == :on(language)) <= more.count(post => post == :on(language))
  }

  claim filled_outside(fewer, group, end) <= filled_outside(more, group, end)

  if end > 0 {
    compare_outside(fewer, more, group, end - 1)
    add_language(fewer, group, end - 1)  // This side gains its places in the last language,
    add_language(more, group, end - 1)   // and so does this one.
  }
}
