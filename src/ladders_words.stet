// A rung with no slash, such as "koi", is a word, and stands for the category in use that ends with
// it. Only the store knows which that is, so a ladder is a draft until its words are looked up.
part of ladders

pub type Draft { pub readonly field: Field, rungs: List<DraftRung> }
  claim @rungs.size > 0 and can_be_draft(@field, @rungs)

// `above_word` is a `parent` that climbs from a word, in one step or several.
type DraftRung = known(Rung) | word(Text, Penalty) | above_word(typed: Text, Penalty)

fn DraftRung.penalty(self) -> Penalty {
  match self {
    :known(rung) => rung.penalty
    :word(_, penalty) | :above_word(_, penalty) => penalty
  }
}

pub fn Draft.penalties(self) -> Penalties { @rungs.map(rung => rung.penalty()) }

pub data Word { field: Field, text: Text }

pub fn Draft.words(self) -> List<Word> {
  @rungs.filter_map(rung => if rung is :word(text, _) {
    Word { field: @field, text }
  } else {
    none
  })
}

// The categories in use that end with each word.
pub type Meanings = Map<Word, List<Text>>

pub data Ambiguous { meanings: Meanings }

// Returns each ladder as it would be if its words' paths had been typed. A word that no category
// ends with is taken for a top one.
pub fn resolve(drafts: [Draft], meanings: Meanings) -> List<Ladder> {
  claim (fails Ambiguous) == any _, paths in meanings { paths.size > 1 }
  claim if fails BadLadder(_) {
    any draft in drafts { draft.rungs.any(rung => rung is :above_word(_, _)) }
  }

  claim if succeeds {
    result.size == drafts.size
      and every at, draft in drafts { draft.is_resolved_as(result[at], meanings) }
  }

  ambiguous = meanings.filter((_, paths) => paths.size > 1)
  if not ambiguous.is_empty() { fail Ambiguous { meanings: ambiguous } }
  drafts.map(draft => draft.ladder(meanings))
}

fn Draft.ladder(self, meanings: Meanings) -> Ladder {
  proved require every _, paths in meanings { paths.size <= 1 }
  claim if succeeds { @is_resolved_as(result, meanings) }

  var rungs = List<Rung>()
  for at, drafted in @rungs {
    invariant rungs.size == at
      and every done, it in rungs { it.penalty == @rungs[done].penalty() and it.suits(@field) }

    rung = match drafted {
      :known(known) => known
      :word(text, penalty) => {
        path = meanings.get(Word { field: @field, text })?.first() else text
        category_rung(path, penalty)
      }
      :above_word(typed, penalty) => parent_rung(rungs[at - 1], penalty)
        else fail BadLadder { field: @field, rung: typed, reason: Mistake.no_parent.message }
    }

    rungs.push(rung)
  }

  Ladder { field: @field, rungs }
}
