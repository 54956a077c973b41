// Why a line splits back into its columns: a number has no tab in it.
part of history

spec fn column(number: Int, rest: [u8]) -> [u8] { signed_decimal(number) + ['\t'] + rest }

proof fn column_splits_off(number: Int, rest: [u8]) {
  claim column(number, rest).parts('\t') == [signed_decimal(number)] + rest.parts('\t')

  parts_join(signed_decimal(number), '\t', rest)
}

proof fn splits_into_columns(time: Int, name: [u8], n: [Int], rest: [u8]) {
  require n.size == 5
  claim if not name.has('\t') {
    times = column(n[0], column(n[1], column(n[2], column(n[3], column(n[4], rest)))))
    column(time, name + ['\t'] + times).parts('\t')
      == [
        signed_decimal(time),
        name,
        signed_decimal(n[0]),
        signed_decimal(n[1]),
        signed_decimal(n[2]),
        signed_decimal(n[3]),
        signed_decimal(n[4]),
      ] + rest.parts('\t')
  }

  spec from_4 = column(n[4], rest)
  spec from_3 = column(n[3], from_4)
  spec from_2 = column(n[2], from_3)
  spec from_1 = column(n[1], from_2)
  spec from_0 = column(n[0], from_1)
  column_splits_off(n[4], rest)
  column_splits_off(n[3], from_4)
  column_splits_off(n[2], from_3)
  column_splits_off(n[1], from_2)
  column_splits_off(n[0], from_1)
  parts_join(name, '\t', from_0)
  column_splits_off(time, name + ['\t'] + from_0)
}
