import ./coat { Coat }
import ./hillside { Place }
import ./shelter { Shelter }

fn entry(shelter: Shelter, white: Int, is_snowy: Bool, is_fatal: Bool = false) -> Entry {
  place = Place { shelter, column: 60, row: 40 }
  sight = Sight { coat: Coat.with_white(white), place, ground: List.filled(24, is_snowy) }
  entry_for(Pass { rest: 13, sight }, is_fatal)
}

test "an escape names the fur that gave her away" {
  expect entry(:heather, 10, true) == Entry {
    when: "5 November, noon",
    outcome: :escape,
    story: "I lay in the heather, but my brown back showed against the snow. The hawk struck the ground where I had been.",
    figures: "16 of 22 exposed patches stood out",
  }

  expect entry(:heather, 10, true, is_fatal: true).outcome == :caught
}

test "white fur shows against the bare earth, and brown against the snow, in the same coat" {
  expect entry(:boulder, 6, false).story.contains("my white ears showed against the bare earth.")
  expect entry(:boulder, 6, true).story.contains("my brown face showed against the snow.")
}

test "hidden fur is never blamed" {
  // Her flanks and her back have more white patches than her ears, but the boulder hides them.
  expect entry(:boulder, 40, false).story.contains("my white ears showed")
  expect entry(:grass, 5, false).outcome == :second_look
  expect entry(:grass, 5, false).story.contains("my white ears showed")
}

test "a shelter gets the credit only when it hid something" {
  expect entry(:boulder, 16, true).story.starts_with("The boulder hid my brown back.")
  expect entry(:boulder, 40, true).story.starts_with("I lay behind the boulder, the very color")
  expect entry(:boulder, 2, false).story.starts_with("I lay behind the boulder, very nearly")
}
