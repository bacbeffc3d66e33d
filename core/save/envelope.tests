test "a save's contents come out as they went in" (contents: List<u8>) {
  version = each(u32(1), 2)
  save = seal(contents, version)
  expect open(save).0 == contents and open(save).1 == version
}

test "bytes without the signature, or with a version of 0, aren't a save" {
  expect open(each("", "hello", "StetFog", "a text that's as long as a save")) fails :not_a_save
  expect open(seal("contents", 0)) fails :not_a_save
}

test "a later version has a problem of its own" {
  version = each(u32(3), 256, u32.max_value())
  expect open(seal("anything", version)) fails LoadProblem.later_version(version)
}

test "a save that's been cut, added to or changed is damaged, whatever its version" {
  save = seal("contents", each(u32(1), 2, 3))
  expect open(save + [0]) fails :damaged
  for at in signature.size..save.size {
    expect open(save[..at]) fails :damaged
    var changed = copy save
    changed[at] ^= 2
    expect open(changed) fails :damaged
  }
}

test "a refused save's problem says what was wrong" {
  expect "{LoadProblem.not_a_save}" == "this isn't a save"
  expect "{LoadProblem.damaged}" == "the save is damaged"
  expect "{LoadProblem.later_version(2)}" == "the save is from a later version"
}
