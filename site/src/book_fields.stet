// The fields that the forms about a book share.
import editing { Draft }
import ../../share/book_details { BookDetails, Cloth, Finding, TimeUnit }
import ./layout { Field }

pub view DetailsFields(edit details: Draft<BookDetails>) {
  <Field label="Title" value={edit @details.title} required autofocus autocomplete="off"/>
  <div class="pair">
    <Field label="Pressing time" type="number" value={edit @details.amount} required/>
    <label>
      "Unit"
      <select value={edit @details.unit}>
        for unit in TimeUnit.all { <option value={unit}>{unit.name}</option> }
      </select>
    </label>
  </div>
  <fieldset class="cloths">
    <legend>"Cloth"</legend>
    for cloth in Cloth.all {
      <input
        type="radio"
        class="cloth-{cloth.name}"
        aria-label={cloth.name}
        title={cloth.name}
        value={cloth}
        checked={edit @details.cloth}
      />
    }
  </fieldset>
}

pub view WetField() {
  <label>
    <input type="checkbox" name="is_wet"/>
    "Too wet to disturb"
    <small>
      "Until the mark is lifted, only its owner or the workshop head can open the press."
    </small>
  </label>
}

pub view FindingField() {
  <fieldset name="finding" class="choices short">
    <legend>"How are its boards?"</legend>
    for finding in Finding.all {
      <label><input type="radio" name="finding" value={finding} required/>{finding.label}</label>
    }
  </fieldset>
}
