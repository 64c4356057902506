// The picture's two shapes after the bow. style.css chooses between them, by giving the canvas a
// size, and this tells which it chose. The picture is always 480 units high, so its width in units
// is 480 times the canvas's width over its height.
//
//   The window                       The canvas, in pixels           Units across   Shape
//   up to 44rem wide                 at most 688 by at least 600     up to 551      tall
//   from 44rem to 52rem              1.42 times as wide as high      682            wide
//   between 52rem and 64rem          at most 661 by at least 600     up to 529      tall
//   64rem or more, and not upright   661 by 339.4 at 1024 by 768     over 640       wide
//   64rem or more, and upright       as high as the page allows      under 560      tall
//
// The last becomes wide again near 100rem, where the page stops growing higher and ten names fit.
// night.tests checks the shape on both sides of each width at which style.css changes.
import ./shot { Shot }

// This has to be more than each tall picture's width above, and less than each wide one's.
const narrowest_wide = 560.0

// This is the street's width in a narrow window before the bow, where style.css has `aspect-ratio`.
const phone_street = 682.0

pub fn is_tall(shot: Shot) -> Bool { shot.corner.is_over and shot.width < narrowest_wide }

// `shot` is at the street's own width, and `scale` makes that the picture's.
pub data ShrunkenStreet { shot: Shot, scale: F64 }

// Until night falls, a tall picture has the whole street along its top. Returns none for any other
// picture, which the street fills.
pub fn shrunken_street(shot: Shot) -> ShrunkenStreet? {
  if not is_tall(shot) { return none }
  ShrunkenStreet { shot: Shot { ..shot, width: phone_street }, scale: shot.width / phone_street }
}
