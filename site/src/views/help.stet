// How to play.
import widgets/shortcuts
import ../keys
import ../rules/fraction { Fraction }
import ../rules/notation
import ./notice { Notice }
import ./numbers { Mixed }
import ./seesaw { Weighing }

const example = notation.spaces("1 x 2")
const example_mark = Fraction { numerator: 7, denominator: 3 }

pub view Help(on.close) {
  <Notice title="How to play" on.close={on.close()}>
    <div class="lesson">
      <div>
        <p>
          <strong>
            "Load every wheel once, so that each row and column balances on its mark. "
          </strong>
          "Red triangles mark the rows, and blue ones the columns."
        </p>
        <p>
          "A mark of "
          <Mixed value={example_mark}/>
          " is a third of the way from space 2 to space 3. A wheel pulls by its weight times its distance from there, and the two sides have to match exactly."
        </p>
      </div>
      <div class="axis-row"><Weighing spaces={example} mark={example_mark} axis={:row}/></div>
    </div>
    <ul>
      <li>"Drag a wheel into the rack, or press it and then a space."</li>
      <li>"Drag it out again, or press its shadow on the dock."</li>
      <li>"Press an open space to cross it out. Crosses are only your reminders."</li>
      <li>"Press the tag at the end of a line to put that line on the seesaw."</li>
    </ul>
    <p>
      <strong>"Where it balances now. "</strong>
      "The seesaw's card says where the selected line would balance with just the wheels that are in it, and how far that is from its mark, counting in spaces. Both figures are rounded to two decimal places, but a miss of less than 0.005 reads “less than 0.01”, and is still a miss. Only a line that balances exactly is “on its mark”."
    </p>
    <p>
      <strong>"Pencil notes. "</strong>
      "While the pencil is on, putting a wheel in an open space only notes its weight there, and doing it again rubs the note out. A note is struck through while its wheel is in the rack. Hints don't read your notes."
    </p>
    <p>
      <strong>"Guesses. "</strong>
      "“Try a guess” remembers your wheels, crosses and notes. What you put down next is tentative, and has a dashed frame. “Go back” restores what the latest guess remembered, and “Keep it” ends that guess and leaves the rack as it is. Guesses can go three deep."
    </p>
    <details>
      <summary>"Keys"</summary>
      <p>
        "In the rack, the arrows move, a digit places that wheel (0 for 10), X crosses out and Backspace clears. With the pencil on, a digit notes that weight. On an open space, Backspace rubs out the notes."
      </p>
      <shortcuts.Sheet commands={keys.commands}/>
    </details>
  </Notice>
}
