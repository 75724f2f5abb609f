// The small changes by which a child comes to have folds of its own.
//
// A fold that's followed by its mirror image has a twin. Twins are inherited and changed together,
// which keeps most creatures symmetrical.
import random { Rng }
import ./creature { Gene, Genes, max_genes }
import ./fold { Fold, Style }
import ./grid { Heading, Line, Offset, reach }

fn parts_twins(genes: [Gene], at: Size) -> Bool {
  0 < at < genes.size and genes[at].fold == genes[at - 1].fold.mirrored()
}

// The nearest place to cut the list, at or before this one, that doesn't part twins.
pub fn cut_before(genes: [Gene], at: Size) -> Size {
  if parts_twins(genes, at) { at - 1 } else { at }
}

pub fn cut_after(genes: [Gene], at: Size) -> Size {
  if parts_twins(genes, at) { at + 1 } else { at }
}

// Alters, adds or drops one fold, along with its twin.
pub fn mutate(genes: Genes, edit rng: Rng) -> Genes {
  claim every gene in result { gene.origin == :own or genes.has(gene) }

  from = cut_before(genes, rng.below(genes.size))
  to = cut_after(genes, from + 1)
  changed = match rng.below(8) {
    0 => genes[..from] + genes[to..]
    1..=3 => genes + own(invented(edit rng), with_twin: true)
    else => {
      genes[..from]
        + own(altered(genes[from].fold, edit rng), with_twin: to - from == 2)
        + genes[to..]
    }
  }

  Genes.of(changed) else genes
}

fn own(new: Fold, with_twin: Bool = false) -> List<Gene> {
  claim every gene in result { gene.origin == :own }

  folds: List<Fold> = if with_twin and not is_across(new.line) {
    [new, new.mirrored()]
  } else {
    [new]
  }

  folds.map(it => Gene { fold: it, origin: :own })
}

// A line straight across the body is its own mirror image.
fn is_across(line: Line) -> Bool { line.toward.dx == 0 }

// The same fold in another style, or a cell further along. Either way, it isn't the same fold.
fn altered(original: Fold, edit rng: Rng) -> Fold {
  claim result != original

  if rng.chance(0.3) {
    others = Style.all.filter(style => style != original.style)
    return Fold { ..original, style: others[rng.below(others.size)] }
  }

  var line = original.line
  if is_across(line) {
    line.row = nudged(line.row, edit rng)
  } else {
    line.column = nudged(line.column, edit rng)
  }

  Fold { ..original, line }
}

fn nudged(offset: Offset, edit rng: Rng) -> Offset {
  if offset == reach or (offset > -reach and rng.chance(0.5)) { offset - 1 } else { offset + 1 }
}

// A new fold goes at the end of the list, so it's aimed at a limb, the nose or the tail.
fn invented(edit rng: Rng) -> Fold {
  style = Style.all[rng.below(Style.all.size)]
  line = match rng.below(6) {
    0 => Line { column: 0, row: rng.between(-5, -2), toward: :down }
    1 => Line { column: 0, row: rng.between(2, 5), toward: :up }
    else => Line {
      column: rng.between(-6, -3),
      row: rng.between(-3, 3),
      toward: Heading.right.turned(rng.between(-1, 1)),
    }
  }

  Fold { style, line }
}
