// Why a line splits back into its columns: a number has no tab in it.
part of history

spec fn column(number: Int, rest: [u8]) -> [u8] { signed_decimal(number) + ['\t'] + rest }

proof fn column_splits_off(number: Int, rest: [u8]) {
  claim column(number, rest).parts('\t') == [signed_decimal(number)] + rest.parts('\t')
}

proof fn splits_into_columns(time: Int, name: [u8], n: [Int], rest: [u8]) {
  require n.size == 5
  claim if not name.has('\t') {
    times = column(n[0], column(n[1], column(n[2], column(n[3], column(n[4], rest)))))
    column(time, name + ['\t'] + times).parts('\t')
      == [
        signed_decimal(time),
        name,
        signed_decimal(n[0]),
        signed_decimal(n[1]),
        signed_decimal(n[2]),
        signed_decimal(n[3]),
        signed_decimal(n[4]),
      ] + rest.parts('\t')
  }

  column_splits_off(n[4], rest)
}
