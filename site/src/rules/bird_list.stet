// The birds on one walk, each with whether she is sure of it.
import ./bird_names { has_question_mark, is_nameless, is_spelling_of }
import ./walk { Walk }

pub data Listed { key bird: Text, is_sure: Bool = true }

pub fn of(walk: Walk) -> List<Listed> {
  walk.accepted.map(bird => Listed { bird })
    + walk.unsure.map(bird => Listed { bird, is_sure: false })
}

pub fn birds_in(list: [Listed], are_sure: Bool) -> List<Text> {
  list.filter(it => it.is_sure == are_sure).map(it => it.bird)
}

// The walk's birds are the list's, each as sure as it is there.
pub spec fn has_birds_of(walk: Walk, list: [Listed]) -> Bool {
  every bird: Text {
    walk.accepted.has(bird) == list.has(Listed { bird, is_sure: true })
      and walk.unsure.has(bird) == list.has(Listed { bird, is_sure: false })
  }
}

// The bird that she means, spelled as it is on the list or among the known names. She isn't sure of
// it if she typed a question mark, or if it `is_doubtful` already.
pub fn read(typed: Str, is_doubtful: Bool, list: [Listed], known: [Text]) -> Listed? {
  bird = try bird_names.spelling(typed, list.map(it => it.bird) + known)
  Listed { bird, is_sure: not is_doubtful and bird_names.is_sure_of(typed) }
}

// Adds a bird as she typed it. If it's given twice, once for sure is enough.
fn add(edit list: List<Listed>, typed: Str, known: [Text], is_doubtful: Bool = false) {
  claim every listed in list { (old list).has(listed) or comes_from(listed, typed) }
  claim every listed in old list {
    list.has(listed) or list.has(Listed { ..listed, is_sure: true })
  }

  claim is_doubtful or is_kept_in(list, typed)
  claim every listed in list {
    not listed.bird.has(',')
      or known.has(listed.bird)
      or (old list).any(it => it.bird == listed.bird)
  }

  listed = read(typed, is_doubtful, list, known) else return
  match list.find_where(it => it.bird == listed.bird) {
    some(at) => if listed.is_sure { list[at].is_sure = true }
    none => list.push(listed)
  }
}

// The list that she gets by writing down each of these birds in turn.
pub fn from_typed(written: [Text], known: [Text]) -> List<Listed> {
  claim is_list_of(result, written)
  claim every listed in result { known.has(listed.bird) or not listed.bird.has(',') }

  var list = List<Listed>()
  for typed in written {
    invariant every listed in list { known.has(listed.bird) or not listed.bird.has(',') }

    add(edit list, typed, known)
  }

  list
}

// A bird is listed as sure only if it was written with no question mark, and none is lost.
pub spec fn is_list_of(list: [Listed], written: [Text]) -> Bool {
  (every listed in list {
    any typed in written { comes_from(listed, typed) }
  }) and (every typed in written { is_kept_in(list, typed) })
}

pub spec fn comes_from(listed: Listed, typed: Text) -> Bool {
  not is_nameless(typed)
    and is_spelling_of(listed.bird, typed)
    and not (listed.is_sure and has_question_mark(typed))
}

pub spec fn is_kept_in(list: [Listed], typed: Text) -> Bool {
  opaque
  is_nameless(typed)
    or (any listed in list {
      is_spelling_of(listed.bird, typed) and (listed.is_sure or has_question_mark(typed))
    })
}

// Another tab may have renamed a bird since this walk was written. If its old name had a comma,
// that would come back in a new name, so the walk's names are spelled again.
pub fn without_new_commas(walk: Walk, known: [Text]) -> Walk {
  claim every name in result.accepted + result.unsure { known.has(name) or not name.has(',') }

  if (walk.accepted + walk.unsure).all(name => not name.has(',') or known.has(name)) { return walk }
  var list = List<Listed>()
  for was in of(walk) {
    invariant every listed in list { known.has(listed.bird) or not listed.bird.has(',') }

    add(edit list, was.bird, known, is_doubtful: not was.is_sure)
  }

  Walk { ..walk, accepted: birds_in(list, are_sure: true), unsure: birds_in(list, are_sure: false) }
}
