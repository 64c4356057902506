// An address such as /?crowd=7 asks for one crowd.
import router

pub fn crowd() -> Int? { router.query("crowd")?.to_int() }

// One that asks for no crowd suits them all.
pub fn suits(seed: Int) -> Bool { (crowd() else seed) == seed }

// This is for when the page goes on to another crowd, or a reload would bring the old one back.
pub fn forget_crowd() { router.replace("/") }
