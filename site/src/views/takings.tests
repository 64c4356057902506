import test_tabs { BrowserTab, css }
import ../helpers {
  bow, count_in, count_the_hat, label_of, open_corner, open_serial, resume_serial, six_beats, tell,
}
import ../rules/helpers as rule_helpers { after_bowing, random_nights, serial_after, three_nights }

with test_tabs

// Nothing is cut short, spills out of its box or has to be swiped to.
fn expect_full_view(tab: BrowserTab, width: Int) {
  for part in ["dialog", "dialog :has(table)", "dialog :is(th, td)", "dialog :is(th, td) *"] {
    expect not tab.overflows_horizontally(css(part))
  }

  for cell in tab.bounding_boxes(css("dialog :is(th, td)")) {
    expect 0.0 <= cell.x and cell.x + cell.width <= F64(width)
  }
}

test "counting the hat lists each gift, and they add up to it" {
  tab = open_corner()
  tell(tab, six_beats + ["Pass the hat"])
  bow(tab)
  count = count_the_hat(tab)
  expect count.heading == "51p in the hat" and count.rows[0] == ["Hobbs", "7", "10"]
  expect count.amounts() == [10, 6, 3, 6, 6, 6, 6, 3, 3, 1, 1]
  expect tab.count(css("dialog")) == 0
}

test "on a small phone, every amount is in full view" {
  (width, height) = each((320, 568), (360, 740))
  tab = open_corner()
  tab.resize(width, height)
  tell(tab, six_beats)
  bow(tab)
  tell(tab, ["Count the hat"])
  count = count_in(tab)
  expect count.heading == "51p in the hat"
  expect count.rows[..3] == [["Hobbs", "6", "10"], ["Dorcas", "6", "6"], ["Little Mo", "6", "3"]]
  expect_full_view(tab, width)
}

test "a serial's ending counts the first night's gifts, though nothing was given on the last" {
  set_time_limit(120s)
  tab = open_serial()
  tell(tab, six_beats)
  bow(tab)
  first = count_the_hat(tab)
  expect first.heading == "Night 1: 50p in the hat"
  expect first.columns == ["Listener", "Beats", "Pence"]
  for night in [2, 3] {
    tell(tab, ["Begin night {night}"])
    bow(tab)
  }

  tab.resize(320, 568)
  tell(tab, ["Count the hat"])
  last = count_in(tab)
  expect last.heading == "50p in all" and last.columns == ["Listener", "Night", "Beats", "Pence"]
  expect last.rows[..2] == [["Hobbs", "1", "6", "10"], ["Dorcas", "1", "6", "6"]]
  expect last.gifts(wanted: ["Night"]) == List.filled(10, "1")
  expect_full_view(tab, 320)
}

test "each night's gifts are counted after its bow, and all of them after the last" {
  set_time_limit(120s)
  tab = open_serial(nights: three_nights[..2])
  bow(tab)
  second = count_the_hat(tab)
  expect second.heading == "Night 2: 38p in the hat" and second.rows.size == 6
  tell(tab, ["Begin night 3"] + three_nights[2].map(label_of))
  bow(tab)
  last = count_the_hat(tab)
  expect last.heading == "123p in all" and last.rows.size == 23
  gifts = last.gifts(wanted: ["Listener", "Night", "Pence"])
  for gift in ["Dorcas 1 6", "Tuckett 2 10", "Hobbs 3 10", "Lady Zenobia 3 2"] {
    expect gifts.has(gift)
  }
}

// Returns a crowd whose random serial has a gift from the listener with the longest name.
fn crowd_with_a_long_name() -> Int {
  List.filled_by(200, seed => seed).first_where(seed => {
    run = after_bowing(serial_after(random_nights(seed), seed: seed))
    run.everyone().any(giver => giver.person.name == "Sister Perpetua" and giver.given() > 0)
  }) else panic("she pays now and then")
}

test "after every bow, at any width and however it's sorted, it all shows and adds up" {
  set_time_limit(4m)
  (seed, nights) = if each(true, false) {
    (7, three_nights)
  } else {
    (crowd_with_a_long_name(), random_nights(crowd_with_a_long_name()))
  }

  tab = open_corner()
  for told in 1..=nights.size {
    resume_serial(tab, nights[..told], seed: seed)
    bow(tab)
    tell(tab, ["Count the hat"])
    count = count_in(tab)
    amounts = count.amounts()
    expect count.heading
      == if told == nights.size {
        "{amounts.sum()}p in all"
      } else {
        "Night {told}: {amounts.sum()}p in the hat"
      }

    if amounts.is_empty() { continue }
    for width in [320, 360, 390, 420, 480, 705, 1280] {
      tab.resize(width, 568)
      for column in count.columns {
        tab.click(css("th button", text: column))
        expect count_in(tab).rows.size == amounts.size
        expect_full_view(tab, width)
      }
    }
  }
}
