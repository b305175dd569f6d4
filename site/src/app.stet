import ./rules/specimen { Family, Form, Hue, Pattern, Specimen, Variety }
import ./views/picture { Picture }

// Until there's a lesson to show, the page is a sheet of every outline.
view Page() {
  <main class="row">
    for index, form in Form.all key index {
      for variety in Variety.all {
        family = Family {
          form,
          hue: Hue.all[index % 6],
          pattern: Pattern.all[(index + index / 6) % 6],
        }
        <div style.width="240px">
          <Picture
            specimen={Specimen { family, outline: variety, color: variety, markings: variety }}
          />
        </div>
      }
    }
  </main>
}
