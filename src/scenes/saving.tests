// How the command saves the map and an OBJ, and keeps them apart from the scan and each other.
import file_details
import server/scenarios { check_all_or_nothing, main_host, read_file, run_command, write_file }
import ../main { obj_at, pyramid, refusal, with_scan }

test "the mesh has the scan's points, in their order" with scenarios {
  with_scan(pyramid, () => {
    expect run_command("face.xyz 100 --mesh face.obj").exit_code == 0
    expect read_file("face.obj") == """
      # Vertex n is the scan's point n, within 0.01 mm. The unit is m.
      v -1.000000 10.000000 0.000000
      v 1.000000 10.000000 0.000000
      v 1.000000 10.000000 2.000000
      v -1.000000 10.000000 2.000000
      v 0.000000 9.750000 1.000000
      f 4 5 3
      f 2 3 5
      f 4 1 5
      f 2 5 1

      """
  })
}

test "a point behind another isn't a vertex" with scenarios {
  with_scan("0 10.1 1\n{pyramid}", () => {
    expect run_command("face.xyz 100 --mesh face.obj").stderr
      .contains("4 triangles on 5 of the 6 points")
    expect obj_at("face.obj").faces.all(face => face.has(6) and not face.has(1))
  })
}

test "the scan is never overwritten" with scenarios {
  with_scan(pyramid, () => {
    expect run_command("face.xyz 100 --mesh ./face.xyz")
      == refusal(2, "--mesh would overwrite the point file")
    expect run_command("face.xyz 100 -o face.xyz")
      == refusal(2, "--out would overwrite the point file")
    expect read_file("face.xyz") == pyramid
  })
}

test "the scan isn't overwritten through a hard or a symbolic link" with scenarios {
  (option, is_hard) = (each("--out", "--mesh"), each(true, false))
  with_scan(pyramid, () => {
    main_host().run_function(() => {
      if is_hard {
        file_details.make_hard_link("face.xyz", "link")
      } else {
        file_details.make_symlink("face.xyz", "link")
      }
    })

    expected = refusal(2, "{option} would overwrite the point file")
    expect run_command("face.xyz 100 {option} link") == expected
    expect run_command("link 100 {option} face.xyz") == expected
    expect read_file("face.xyz") == pyramid
  })
}

test "an output that can't be written is reported" with scenarios {
  with_scan(pyramid, () => {
    expect run_command("face.xyz 100 --mesh no/face.obj")
      == refusal(3, "can't write the mesh: \"no/face.obj\": no such file or folder")
    expect run_command("face.xyz 100 -o no/face.svg")
      == refusal(3, "can't write the map: \"no/face.svg\": no such file or folder")
  })
}

test "a save that's cut short leaves the earlier file whole" with scenarios {
  option = each("--out", "--mesh")
  with_scan(pyramid, () => {
    write_file("saved", "from an earlier run")
    check_all_or_nothing("face.xyz 100 {option} saved")
  })
}

test "the mesh is saved even if the map can't be, but not the other way round" with scenarios {
  with_scan(pyramid, () => {
    expect run_command("face.xyz 100 --mesh no/face.obj -o face.svg").exit_code == 3
    expect read_file("face.svg") is none
    expect run_command("face.xyz 100 --mesh face.obj -o no/face.svg").exit_code == 3
    expect read_file("face.obj") is not none
  })
}

test "the two outputs can't share a name" with scenarios {
  with_scan(pyramid, () => {
    expect run_command("face.xyz 100 -o a --mesh ./a")
      == refusal(2, "--out and --mesh are the same file")
    expect read_file("a") is none
  })
}

test "the map doesn't replace the mesh through a link that led nowhere at the start"
    with scenarios {
  (out, mesh) = each(("link", "a"), ("a", "link"))
  with_scan(pyramid, () => {
    main_host().run_function(() => file_details.make_symlink("a", "link"))
    expect run_command("face.xyz 100 -o {out} --mesh {mesh}")
      == refusal(2, "--out and --mesh are the same file")
    expect (read_file("a") else "").starts_with("# Vertex")
  })
}
