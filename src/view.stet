// What the search for rows sees of a block. Measuring a vine doesn't use this, and sees all of it.

import ./geometry { Disc, Point }
import ./scene { Cover, Scene }

// The search may look past one patch of weeds.
pub data View { scene: Scene, patch: Disc? = none }

// Ground under the patch counts as unseen.
pub fn View.cover_outside_patch(self, point: Point) -> Cover {
  if @patch is some(disc) and disc.has(point) { return :unseen }
  @scene.cover(@scene.pixel_at(point))
}
