import ./post_office { Letter }
import ./samples { Few, random_strait }

test "no letter has more candidates than it may, and each is counted and addressed to its owner" (
  seed: u32,
  letter_size: Few,
) {
  voyage = random_strait(seed)
  sea = Sea(voyage, 8)
  owners = Owners(8, 7)
  me = owners.of_block(sea.blocks, sea.blocks.around(voyage.start))
  var searcher = Searcher(me, owners, sea, MailLimits(letter_size, 8), Lookahead {})
  var scratch = Scratch(voyage.ship)
  if voyage.is_open(voyage.start.x, voyage.start.y, 0) { searcher.set_out(sea) }
  searcher.expand(sea, edit scratch, 5)

  sizes = searcher.outbox.letters.map(letter => earlier(letter.strip.minutes, far_row).count_ones())
  expect sizes.all(size => 1 <= size <= letter_size)
  expect sizes.sum() == searcher.traffic.sent
  for Letter { to, strip } in searcher.outbox.letters {
    expect to != me and to == owners.of_block(sea.blocks, strip.place.block)
  }
}
