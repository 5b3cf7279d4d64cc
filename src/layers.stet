// Which line a clerk meant by "the one above".

// A hidden line is one that nothing refers back to, such as a crossed-out row.
pub type Layer = original | insertion | hidden

// An insertion wasn't there when the original lines were written, so only other insertions see it.
pub spec fn sees(viewer: Layer, seen: Layer) -> Bool {
  seen is :original or (seen is :insertion and viewer is :insertion)
}

pub spec fn is_nearest(layers: [Layer], viewer: Layer, end: Int, found: Size?) -> Bool {
  0 <= end <= layers.size and match found {
    none => every i in 0..end { not sees(viewer, layers[i]) }
    some(at) => at < end
      and sees(viewer, layers[at])
      and every i in at + 1..end { not sees(viewer, layers[i]) }
  }
}

// For each line, the position of the nearest one above it that it sees.
pub fn nearest_above(layers: [Layer]) -> List<Size?> {
  claim result.size == layers.size
  claim every i in 0..layers.size { is_nearest(layers, layers[i], i, result[i]) }

  var found = List<Size?>()
  var last_original: Size? = none
  var last_visible: Size? = none
  for index, layer in layers {
    invariant is_nearest(layers, :original, index, last_original)
    invariant is_nearest(layers, :insertion, index, last_visible)

    found.push(if layer is :insertion { last_visible } else { last_original })
    if layer is :original { last_original = index }
    if layer is not :hidden { last_visible = index }
  }

  found
}
