import ./helpers { is_near, placed, sample }

expect parse_command("move arm/1  floor 7 1 -2.5e0 0 0 0 0 1") == :update(Update {
  child: "arm/1",
  parent: "floor",
  motion: :moving,
  sample: sample(7, 1.0, -2.5),
})

expect parse_command(each("", "move", "move a b", "MOVE a b 0 0 0 0 0 0 0 1")) fails :bad_command

test "a name is short, and can't hide anything from whoever is sent it" {
  name = each("a".repeat(65), "a\x1b", "é", "a\"")
  expect parse_command("move {name} b 0 0 0 0 0 0 0 1") fails :bad_name
}

test "a time is a whole number that fits" {
  time = each("-1", "+1", "1.5", "1e3", "9223372036854775808")
  expect parse_command("move a b {time} 0 0 0 0 0 0 1") fails :bad_time
}

test "a pose is a finite position and a unit quaternion" {
  numbers = each(
    "0 0 0",
    "0 0 0 0 0 0 1 0",
    "0 0 0 x 0 0 0 1",
    "nan 0 0 0 0 0 1",
    "0 inf 0 0 0 0 1",
    "0 0 -1.1e9 0 0 0 1",
    "0 0 0 0 0 0 0",
    "0 0 0 0 0 0 1.02",
    "0 0 0 1e308 0 0 1",
  )
  expect parse_command("move a b 0 {numbers}") fails :bad_pose
}

test "a quaternion may be just 1% short or long" {
  expect parse_command("see a b 0 0 0 0 0 0 0 {each("0.99", "1.01")}") == :see("a", "b", sample(0))
}

type Hundredths = Int where -60 <= it <= 60

test "a rotation is accepted just when its exact length is within 1% of 1" (axis: [Hundredths; 3]) {
  for w in -110..=110 {
    parts = [axis[0], axis[1], axis[2], w]
    numbers = "0 0 0 " + parts.map(part => "{part}e-2").join(" ")
    is_near_unit = 99 * 99 <= parts.sum(part => part * part) <= 101 * 101
    expect (parse_pose(numbers.words().list()) is not none) == is_near_unit
  }
}

test "a rotation that was rounded is made a unit quaternion again" {
  expect is_near(
    parse_sample("0", "0 0 0 0 0 0.71 0.71".words().list()).pose,
    placed(0.0, 0.0, 90.0),
  )
}

expect [100.0, -0.5, 0.0, -1e-12, 1e-9, 2.0 / 3.0, 1e9].map(number_word).join(" ")
  == "100 -0.5 0 0 0.000000001 0.666666667 1000000000"

expect pose_words(placed(1.0, 2.0, 300.0)) == "1 2 0 0 0 -0.5 0.866025404"

test "each of a pose's seven numbers keeps its place" {
  numbers = "1 -2 3.5 0.1 -0.3 0.54 0.78"
  pose = parse_sample("0", numbers.words().list()).pose
  expect [pose.at.x, pose.at.y, pose.at.z] == [1.0, -2.0, 3.5]
  expect pose_words(pose) == numbers
}

expect parse_command([0xff]) fails :bad_command
expect goodbye_line(:full) == "bye full\n"
expect reply_line(:refused(:too_many_links)) == "error too_many_links\n"
expect reply_line(:refused(:out_of_numbers)) == "error out_of_numbers\n"

expect parse_command("ride bolt belt cam 7 1 0 0 0 0 0 1")
  == :ride("bolt", "belt", "cam", sample(7, 1.0))

expect parse_command(each("ride bolt belt cam", "forget", "forget a b")) fails :bad_command
expect parse_command(each("ride bolt é cam 7 1 0 0 0 0 0 1", "forget é")) fails :bad_name
expect parse_command("ride bolt belt cam soon 1 0 0 0 0 0 1") fails :bad_time
expect parse_command("ride bolt belt cam 7") fails :bad_pose

expect parse_command("where bolt 7") == :ask("bolt", 7)
expect parse_command(each("where", "where bolt", "where bolt 7 8")) fails :bad_command
expect parse_command("where é 7") fails :bad_name
expect parse_command(each("where bolt -1", "where bolt 9223372036854775808")) fails :bad_time

expect parse_command("maxgap belt 7") == :set_max_gap("belt", 7)
expect parse_command(each("maxgap", "maxgap belt", "maxgap belt 7 8")) fails :bad_command
expect parse_command("maxgap é 7") fails :bad_name
expect parse_command("maxgap belt {each("-1", "+1", "1.5", "9223372036854775808")}") fails :bad_time
