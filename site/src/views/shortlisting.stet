// Which of the concepts in the running to build.
import ./settings { Settings }

pub view Shortlisting() {
  <div class="stack"><Settings/></div>
}
