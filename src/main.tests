// These tests run the real main on a simulated machine.
import json
import server/scenarios {
  CommandResult, check_concurrent, read_file, read_file_bytes, run_command, set_disk_fault,
  write_file,
}
import ./geometry { Rect }
import ./old_module { OldModule }
import ./sample_jobs { block }
import ./sketches { sketch }

fn with_tool(scene: fn()) {
  bar = png.encode(sketch("...../.abc."))
  dot = png.encode(sketch("d"))
  scenarios.run(
    main,
    autostart: false,
    files: [
      ("icons/bar.png", bar),
      ("icons/menu/DOT.PNG", dot),
      ("icons/twin.png", png.encode(sketch("abc"))),
      ("icons/notes.txt", "not an icon"),
      ("icons/._bar.png", "not an icon"),
      ("icons/.cache/dot.png", dot),
      ("others/dot.png", dot),
    ],
    scene,
  )
}

fn saved_coordinates() -> output.Coordinates {
  json.decode<output.Coordinates>(read_file("out/coordinates.json") else panic("it was saved"))
}

fn refusal(exit_code: Int, message: Str) -> CommandResult {
  CommandResult { exit_code, stderr: "tighter-sheets: {message}\n" }
}

test "a folder of icons becomes a sheet and its coordinates" with scenarios {
  with_tool(() => {
    expect run_command("icons out --width 7 --height 3") == CommandResult {
      stdout: "Packed 3 icons as 2 pictures on 1 sheet.\n"
        + "Used the new packing. The old one needs 2 sheets.\n",
    }

    coordinates = saved_coordinates()
    expect coordinates.icons.map(icon => (icon.name, icon.area.x, icon.left))
      == [("bar.png", 1, 1), ("menu/DOT.PNG", 5, 0), ("twin.png", 1, 0)]
    sheet = read_file_bytes("out/{coordinates.sheets[0].file}") else panic("it was saved")
    expect png.decode(sheet) == sketch("......./.abc.d./.......")
  })
}

test "the summary says when the old packing is used" with scenarios {
  with_tool(() => {
    for i, (width, height) in [(4, 4), (7, 3), (3, 4), (2, 6), (4, 5)] {
      write_file("blocks/{i}.png", png.encode(block(width, height)))
    }

    expect run_command("blocks out --width 10 --height 10 --padding 0").stdout
      == "Packed 5 icons as 5 pictures on 1 sheet.\nUsed the old packing. The new one needs 2 sheets.\n"
  })
}

test "an icon that's too wide needs --rotate" with scenarios {
  with_tool(() => {
    expect run_command("icons out --width 3")
      == refusal(1, "bar.png is 3 by 1 when trimmed, and doesn't fit on a sheet with its padding")
    expect read_file("out/coordinates.json") is none
    expect run_command("icons out --width 3 --rotate").stdout
      .ends_with("Used the new packing. The old one can't place every icon.\n")
    expect saved_coordinates().icons.map(icon => icon.is_turned) == [true, false, true]
  })
}

test "marks keep an icon upright, along with its twin" with scenarios {
  with_tool(() => {
    write_file("marks.json", `{"upright": ["twin.png"]}`)
    expect run_command("icons out --width 3 --rotate --marks marks.json")
      == refusal(1, "twin.png is 3 by 1 when trimmed, and doesn't fit on a sheet with its padding")
  })
}

test "marks keep a group together, whatever the old packing does" with scenarios {
  with_tool(() => {
    for i, width in [4, 2, 4, 2] {
      write_file("strips/{i}.png", png.encode(block(width, 4, u8(i))))
    }

    command = "strips out --width 6 --height 4 --padding 0 --marks marks.json"

    write_file("marks.json", `{"groups": {"thin": ["1.png", "3.png"]}}`)
    expect run_command(command).stdout
      == "Packed 4 icons as 4 pictures on 3 sheets.\n"
        + "Used the new packing. The old one needs 2 sheets, and splits the group thin.\n"
    expect saved_coordinates().icons[1].sheet == saved_coordinates().icons[3].sheet

    write_file("marks.json", `{"groups": {"wide": ["0.png", "2.png"]}}`)
    expect run_command(command) == refusal(1, "can't fit the group wide on one sheet")
    write_file("marks.json", `{"groups": {"a": ["0.png", "1.png"], "b": ["1.png", "3.png"]}}`)
    expect run_command(command)
      == refusal(1, "can't fit the groups a, b on one sheet, and they have icons in common")
  })
}

test "bad marks are refused" with scenarios {
  with_tool(() => {
    write_file("typo.json", `{"upright": ["bar"]}`)
    write_file("out/coordinates.json", "\{}")
    expect run_command("icons out --marks typo.json")
      == refusal(2, "typo.json: there's no icon named bar")
    expect run_command("icons out --marks none.json")
      == refusal(2, `"none.json": no such file or folder`)
    expect run_command("icons out --marks icons/notes.txt").exit_code == 2
    expect run_command("icons out --marks out/coordinates.json")
      == refusal(2, "the coordinates would be saved over out/coordinates.json")
  })
}

test "bad input is refused" with scenarios {
  with_tool(() => {
    write_file("empty/notes.txt", "")
    write_file("broken/a.png", "This is only text.")
    expect run_command("missing out") == refusal(2, `"missing": no such file or folder`)
    expect run_command("empty out") == refusal(2, "there are no PNG files in empty")
    expect run_command("broken out") == refusal(2, "can't read a.png: Not a PNG file")
    expect run_command("icons icons/out")
      == refusal(2, "OUT can't be in ICONS, or the next run would pack the sheets")
    for option in ["--width 0", "--height 1000001", "--padding -1"] {
      expect run_command("icons out {option}").exit_code == 2
    }

    expect read_file("out/coordinates.json") is none
  })
}

test "a full disk is reported" with scenarios {
  with_tool(() => {
    set_disk_fault(:full)
    expect run_command("icons out").exit_code == 3
  })
}

test "an old sheet that can't be removed isn't reported as a failure to save" with scenarios {
  with_tool(() => {
    stuck = "out/sheet-0-0123456789abcdef.png"
    write_file(stuck, "")
    scenarios.main_host().edit_disk(disk => disk.denied.push(stuck))
    expect run_command("icons out") == refusal(
      3,
      "the new sheets and coordinates are saved, but old sheets may be left: \"{stuck}\": access is denied",
    )
    expect saved_coordinates().icons.size == 3
  })
}

test "a packing that fails its audit isn't saved" with scenarios {
  with_tool(() => {
    OldModule.trim.answer_next(Rect { x: 1, y: 1, width: 2, height: 1 })
    expect run_command("icons out") == refusal(
      4,
      "nothing was saved, because the old packing doesn't give back the pixels of bar.png. This is a bug",
    )
    expect read_file("out/coordinates.json") is none
  })
}

test "two runs at once act as if one ran after the other" with scenarios {
  with_tool(() => check_concurrent("icons out", "others out"))
}
