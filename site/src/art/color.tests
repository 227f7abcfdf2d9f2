import test_tabs { TestColor }
import ./helpers { looks_like }

// The tests of pictures take their colors from here too.
expect color_of(:orange) == Color { red: 255, green: 122, blue: 26 }
expect color_of(:black).css() == "rgb(43 39 51)"

test "the tests of pictures can tell each paper from every other" {
  light = each(0.8, 1.0, 1.1)
  for paper in Paper.all {
    color = color_of(paper).lit(light)
    [r, g, b] = [color.red, color.green, color.blue].map(part => part.to_int_clamped(0, 255))
      else panic("there are three parts")
    expect Paper.all.filter(other => looks_like(TestColor { r, g, b, a: 255 }, other)) == [paper]
  }
}
