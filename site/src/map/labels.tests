import ../land/landscape { Landscape }

test "a name moves clear of a pin, within its own basin, and the others stay where they are" {
  land = Landscape.from_seed(13)
  unpinned = place(land.drainage, land.rivers, [])
  basins = land.rivers.owners(land.drainage)
  for covered in unpinned {
    labels = place(land.drainage, land.rivers, [covered.at])
    expect labels.size == unpinned.size
    for k, label in labels {
      expect not label.is_covered([covered.at])
      expect label == unpinned[k] or unpinned[k].is_covered([covered.at])
      expect basins[cell_under(label.at) else panic("off the map")] == label.river
    }
  }
}
