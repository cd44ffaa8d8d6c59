// The terms that a ladder's claims use, and why reading a rung's range finds what the rung admits.
part of ladders

// The first rung is free, none is cheaper than an earlier one, and each suits the field.
pub spec fn can_be_ladder(field: Field, rungs: [Rung]) -> Bool {
  (rungs.is_empty() or rungs[0].penalty == 0)
    and (every i in 0..rungs.size {
      every j in 0..i { rungs[j].penalty <= rungs[i].penalty }
    })
    and every rung in rungs { rung.suits(field) }
}

pub spec fn Rung.suits(self, field: Field) -> Bool {
  match @values {
    :anything => true
    :numbers(_) => field is :size | :minutes
    :category(_) => field is :style | :subject
  }
}

// The same holds of a draft, whatever its words turn out to stand for.
spec fn can_be_draft(field: Field, rungs: [DraftRung]) -> Bool {
  (rungs.is_empty() or (rungs[0].penalty() == 0 and rungs[0] is not :above_word(_, _)))
    and (every i in 0..rungs.size {
      every j in 0..i { rungs[j].penalty() <= rungs[i].penalty() }
    })
    and every rung in rungs { rung.suits(field) }
}

spec fn DraftRung.suits(self, field: Field) -> Bool {
  if self is :known(rung) { rung.suits(field) } else { field is :style | :subject }
}

spec fn Draft.is_resolved_as(self, ladder: Ladder, meanings: Meanings) -> Bool {
  ladder.field == @field
    and ladder.rungs.size == @rungs.size
    and every at in 0..@rungs.size { @is_resolved_at(at, ladder.rungs, meanings) }
}

// A word's rung is the one that its path gives. That holds for every path that it could stand for,
// so none was picked over another. A `parent` climbs from there, as it does from a typed path.
spec fn Draft.is_resolved_at(self, at: Int, rungs: [Rung], meanings: Meanings) -> Bool {
  match @rungs[at] {
    :known(rung) => rungs[at] == rung
    :word(text, penalty) => if meanings.get(Word { field: @field, text }) is some(paths)
        and paths.size > 0 {
      every path in paths { rungs[at] == category_rung(path, penalty) }
    } else {
      rungs[at] == category_rung(text, penalty)
    }
    :above_word(_, penalty) => at > 0 and parent_rung(rungs[at - 1], penalty) == rungs[at]
  }
}

// Whether the range has a key of just those designs that the rung admits.
pub spec fn Rung.is_kept_in(self, range: keys.Range, field: Field) -> Bool {
  every design: Design {
    if design.keys(field) returns _ { design.has_key_in(field, range) == @admits(field, design) }
  }
}

pub proof fn is_kept_in_its_range(rung: Rung, field: Field) {
  require rung.suits(field)
  claim rung.is_kept_in(rung.range(), field)

  prove every design: Design {
    if rung.range() returns range and design.keys(field) returns _ {
      design.has_key_in(field, range) == rung.admits(field, design)
    }
  } by {
    range_has_just_what_is_admitted(rung, field, design)
  }
}

proof fn range_has_just_what_is_admitted(rung: Rung, field: Field, design: Design) {
  require rung.suits(field)
  claim if rung.range() returns range and design.keys(field) returns _ {
    design.has_key_in(field, range) == rung.admits(field, design)
  }

  // Each kind of rung has its lemma in keys_rules.stet.
  match rung.values {
    :anything => everything_has_each_design(field, design)
    :numbers(span) => {
      keys.has_just_its_numbers(span.least, span.most, design.size)
      keys.has_just_its_numbers(span.least, span.most, design.minutes)
    }
    :category(ancestor) => {
      each_has_just_its_paths(ancestor, folded_categories(design.style))
      each_has_just_its_paths(ancestor, folded_categories(design.subject))
    }
  }
}

proof fn each_has_just_its_paths(ancestor: Str, paths: [Text]) {
  claim every path in paths {
    keys.paths_under(ancestor).has(keys.of_path(path)) == keys.is_under(path, ancestor)
  } by {
    keys.has_just_its_paths(ancestor, path)
  }
}

pub proof fn everything_has_every_design() {
  claim every field: Field, design: Design {
    if design.keys(field) returns all {
      every key in all { keys.everything().has(key) }
    }
  } by {
    everything_has_each_design(field, design)
  }
}

proof fn everything_has_each_design(field: Field, design: Design) {
  claim every key in design.keys(field) { keys.everything().has(key) }
}
