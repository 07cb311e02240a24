import ./plan { Patch }
import ./target { Spot }

// The middle of what shows of the patch's object.
pub fn on_object(patch: Patch) -> Spot {
  box = (patch.target else panic("the patch is empty")).bounds()
  Spot { x: (box.left + box.right) / 2, y: (box.top + box.bottom) / 2 }
}

// A corner of the patch that's far from any object in it.
pub fn on_mud(patch: Patch) -> Spot {
  if (patch.target?.at.x else 0) < 400 { Spot { x: 795, y: 5 } } else { Spot { x: 5, y: 5 } }
}
