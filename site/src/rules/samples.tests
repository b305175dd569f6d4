// Values that the tests of several files share.
import ./specimen { Family, Form, Specimen }

pub fn sample(form: Form) -> Specimen {
  family = Family { form, hue: :red, pattern: :spots }
  Specimen { family, outline: :first, color: :first, markings: :first }
}
