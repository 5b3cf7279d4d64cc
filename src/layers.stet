// Which line a clerk meant by "the one above".

// A hidden line is one that nothing refers back to, such as a crossed-out row.
pub type Layer = original | insertion | hidden

// An insertion wasn't there when the original lines were written, so only other insertions see it.
pub spec fn sees(viewer: Layer, seen: Layer) -> Bool {
  seen is :original or (seen is :insertion and viewer is :insertion)
}

pub spec fn sees_line(layers: [Layer], lower: Int, upper: Int) -> Bool {
  0 <= upper < lower < layers.size and sees(layers[lower], layers[upper])
}

pub fn can_see(viewer: Layer, seen: Layer) -> Bool {
  claim result == sees(viewer, seen)

  match seen {
    :original => true
    :insertion => viewer is :insertion
    :hidden => false
  }
}

pub spec fn is_nearest(
  layers: [Layer],
  wanted: [Bool],
  viewer: Layer,
  end: Int,
  found: Size?,
) -> Bool {
  0 <= end <= layers.size and wanted.size == layers.size and match found {
    none => every i in 0..end { not (wanted[i] and sees(viewer, layers[i])) }
    some(at) => at < end
      and wanted[at]
      and sees(viewer, layers[at])
      and every i in at + 1..end { not (wanted[i] and sees(viewer, layers[i])) }
  }
}

// For each line, the position of the nearest one above it that it sees, among those that are
// wanted.
pub fn nearest_above(layers: [Layer], wanted: [Bool]) -> List<Size?> {
  require wanted.size == layers.size
  claim result.size == layers.size
  claim every i in 0..layers.size { is_nearest(layers, wanted, layers[i], i, result[i]) }

  var found = List<Size?>()
  var last_original: Size? = none
  var last_visible: Size? = none
  for index, layer in layers {
    invariant is_nearest(layers, wanted, :original, index, last_original)
    invariant is_nearest(layers, wanted, :insertion, index, last_visible)

    found.push(if layer is :insertion { last_visible } else { last_original })
    if wanted[index] and layer is :original { last_original = index }
    if wanted[index] and layer is not :hidden { last_visible = index }
  }

  found
}
