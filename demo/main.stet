// Describes a page before any sizes are known, and then lays it out at several widths.

import flexlength { Sizes, Unit, lay_out, percent, points, shrink, stretch, sum, unit }

const em: Unit = :named("em")

fn main() {
  // On a narrow screen, the margins close first, then the sidebar narrows, and then the article.
  margin = sum([unit(1, em), stretch(1), shrink(1, rank: 3)]).max(points(4))
  share = percent(25).minus(unit(2, em)).max(points(100))
  sidebar = share.plus(shrink(1, rank: 2)).max(points(80))
  article = sum([unit(20, em), stretch(3), shrink(1)]).max(unit(15, em)).min(unit(40, em))
  row = [margin, sidebar, article, margin]
  Console.print("The sidebar is {sidebar.natural()}, which needs {sidebar.needs()}.")

  font = Sizes.of(em, 12)
  Console.print("With a 12pt font, it's {sidebar.natural().supply(font)}.")
  Console.print(
    "Without shrinking, the page fits in {sum(row).supply(font).fit_spans(percent(100))}."
  )

  for container in [320, 364, 600, 900, 1200] {
    widths = lay_out(row, font.also(:container, container))
    Console.print("At {container}pt, the widths are {widths}.")
  }
}
