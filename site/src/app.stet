import widgets/toasts
import ./bench/workbench { Workbench }
import ./essay/chapter { Chapter }
import ./essay/closing { Closing }
import ./essay/lessons
import ./essay/opening { Opening }
import ./essay/practice { Practice }

view Page() {
  <main>
    <Opening/>
    for at, lesson in lessons.all { <Chapter number={at + 1} lesson={lesson}/> }
    <Workbench/>
    <Practice/>
    <Closing/>
  </main>
  <toasts.ToastList/>
}
