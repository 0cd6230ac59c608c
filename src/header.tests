fn column_names(line: Str) -> List<Text> {
  names = Names.new(line)
  names.before(names.bare.size)
}

expect column_names("Point ID, 'X' ;“Y”,Z [m]") == ["point id", "x", "y", "z"]
expect column_names("Point ID\tX (m, grid)\tY") == ["point id", "x", "y"]
expect column_names("\tX (m)  Y (m)\t") == ["x", "y"]
expect column_names("n (m,e,up") == ["n (m", "e", "up"]
expect column_names("X\tY\tR,G,B") == ["x", "y", "r,g,b"]
expect column_names("\tPoint ID\t,\tX\t,\tY") == ["point id", "x", "y"]

expect Names.new("X (m),Y (m),Z (m) (ft)").other_unit(:m) == :ft
expect Names.new("X (feet),Y (ft],Z (ft (US))").other_unit(:m) is none
