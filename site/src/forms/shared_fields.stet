// The fields that several forms share.
import ../rules/rates { Deductible, Kind, Zone }
import ../words

pub view ZoneField(edit zone: Zone) {
  <label>
    "Area"
    <select value={edit @zone}>
      for choice in Zone.all { <option value={choice.name}>{choice.label}</option> }
    </select>
  </label>
}

pub view KindField(edit kind: Kind) {
  <label>
    "Kind"
    <select value={edit @kind}>
      for choice in Kind.all { <option value={choice.name}>{choice.label}</option> }
    </select>
  </label>
}

pub view DeductibleField(edit deductible: Deductible) {
  <label>
    "Deductible"
    <select value={edit @deductible}>
      for choice in Deductible.all {
        <option value={choice.name}>{words.dollars(choice.dollars)}</option>
      }
    </select>
  </label>
}

pub view ValueField(edit dollars: Int?) {
  <label>
    "Value in dollars" <input inputmode="numeric" autocomplete="off" value={edit @dollars}/>
  </label>
}
