test "rest counts the turns since an option's last use, skipped ones included" {
  var audience = Audience()
  expect audience.rest("soup") is none

  audience.use("soup")
  expect audience.rest("soup") == 0

  audience.use("stew")
  audience.skip_turn()
  expect audience.rest("soup") == 2 and audience.rest("stew") == 1 and audience.rest("pie") is none

  audience.use("soup")
  expect audience.rest("soup") == 0 and audience.rest("stew") == 2
}
