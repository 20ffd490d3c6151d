import ../land/islands { cell_colors }
import ../land/landscape { Landscape }

test "a name moves clear of a pin, within its own basin, and the others stay where they are" {
  land = Landscape.from_seed(13)
  unpinned = place(land.drainage, land.rivers, [], Names())
  basins = cell_colors(land.rivers, land.drainage)
  for covered in unpinned {
    labels = place(land.drainage, land.rivers, [covered.at], Names())
    expect labels.size == unpinned.size
    for k, label in labels {
      expect not label.is_covered([covered.at])
      expect label == unpinned[k] or unpinned[k].is_covered([covered.at])
      expect basins[cell_under(label.at) else panic("off the map")] == label.river
    }
  }
}

test "the same rivers are lettered whatever they're called, and a long name moves to where it fits" {
  land = Landscape.from_seed(each(1, 2, 7, 13))
  usual = place(land.drainage, land.rivers, [], Names())
  var names = Names()
  for label in usual {
    names = names.renamed(label.river, "{label.river}".pad_start(16, fill: 'W'))
    labels = place(land.drainage, land.rivers, [], names)
    expect labels.map(it => it.river) == usual.map(it => it.river)
    for k, placed in labels {
      expect if placed.is_own { not placed.is_crowded(labels) } else { placed == usual[k] }
    }
  }
}
