import ./samples { random_strait }

type Few = Int where 1 <= it <= 4

test "no letter has more candidates than it may, and all of them are counted" (
  seed: u32,
  letter_size: Few,
) {
  voyage = random_strait(seed)
  sea = Sea(voyage, 8)
  owners = Owners(8, 7)
  start = sea.blocks.area(sea.blocks.around(voyage.start))
  var searcher = Searcher(owners.of_cell(start.corner()), sea, MailLimits(letter_size, 8))
  var scratch = Scratch()
  if voyage.is_open(voyage.start.x, voyage.start.y, 0) { searcher.set_out(sea) }
  searcher.expand(sea, owners, edit scratch, 5)

  sizes = searcher.outbox.letters.map(letter => earlier(letter.strip.minutes, far_row).count_ones())
  expect sizes.all(size => 1 <= size <= letter_size)
  expect sizes.sum() == searcher.traffic.sent
}
