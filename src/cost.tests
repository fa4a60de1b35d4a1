import ./samples { bound, volumes_of }
import ./volume { Grade, Width }

test "a cost is the kept volumes' width and wear, and less width outweighs any wear" {
  volumes = volumes_of([bound([(0, 1)], 4, :poor), bound([(0, 1)], 5, :fair), bound([(0, 1)], 9)])
  expect Cost.of_kept(volumes, [true, true, false]) == Cost { width: 90, wear: 5 }
  expect Cost { width: 89, wear: 9999 } < Cost { width: 90, wear: 1 } < Cost { width: 90, wear: 2 }
}

// Another scale would change which of two close plans a search keeps.
test "both searches count a grade of wear as exactly 1/1024 of a tenth of a millimeter" (
  width: Width,
  grade: Grade,
) {
  volume = Volume { barcode: "b".bytes, issues: bound([(0, 1)]).issues, grade, width }
  expect in_tenths(search_cost(volume)) == F64(width.units) + F64(grade.wear) / 1024.0
}
