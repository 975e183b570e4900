// Describes a page before any sizes are known, and then lays it out at several widths.

import flexlength { Sizes, Unit, lay_out, percent, points, stretch, sum, unit }

const em: Unit = :named("em")

fn main() {
  sidebar = percent(25).minus(unit(2, em)).max(points(100))
  article = unit(20, em).plus(stretch(3)).min(unit(40, em))
  margin = unit(1, em).plus(stretch(1))
  row = [margin, sidebar, article, margin]
  Console.print("The sidebar is {sidebar}, which needs {sidebar.needs()}.")

  font = Sizes.of(em, 12)
  Console.print("With a 12pt font, it's {sidebar.supply(font)}.")
  Console.print("The page fits in {sum(row).supply(font).fit_spans(percent(100))}.")

  for container in [364, 600, 900, 1200] {
    widths = lay_out(row, font.also(:container, container))
    Console.print("At {container}pt, the widths are {widths}.")
  }
}
