import system { FakeLog, FakeStdout }

test "the header has one baseline, the badge is too short for Telugu, and the card for Hindi" {
  var stdout = FakeStdout.new()
  code = with Console = edit stdout, Log = FakeLog.new() { main() }
  expect code == 0
  expect stdout.out.utf8_lossy().trim_end() == """
    button, English: 16px text, baseline 14, line height 19
    button, Hindi: 16px text, baseline 15, line height 19
      स्थिति needs 1px more above, 0px more below
    button, Telugu: 16px text, baseline 13, line height 22
      స్థితి needs 0px more above, 4px more below
    header, English: 16px text, baseline 15, line height 19
      స్థితి needs 0px more above, 4px more below
      स्थिति needs 1px more above, 0px more below
    header, Hindi: 16px text, baseline 15, line height 19
      స్థితి needs 0px more above, 4px more below
      स्थिति needs 1px more above, 0px more below
    header, Telugu: 16px text, baseline 15, line height 24
      స్థితి needs 0px more above, 4px more below
      स्थिति needs 1px more above, 0px more below
    badge, English: 16px text, baseline 14, line height 19
    badge, Hindi: 16px text, baseline 15, line height 19
      स्थिति needs 1px more above, 0px more below
    badge, Telugu: can't fit without a line height of 21
      స్థితి needs 0px more above, 4px more below
    card, English: 16px text, baseline 14, line height 19
      its longest string is note, with 3 lines
    card, Hindi: can't fit without a line height of 17 and a height of 76
      its longest string is note, with 4 lines
      note needs 0px more above, 0px more below, 19px more height
    card, Telugu: 16px text, baseline 13, line height 22
      its longest string is note, with 2 lines
      note needs 0px more above, 4px more below
    """
}
