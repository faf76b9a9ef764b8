import widgets/toasts
import ./bench/workbench { Workbench }
import ./essay/chapter { Chapter }
import ./essay/lessons
import ./essay/opening { Opening }

view Page() {
  <main>
    <Opening/>
    for at, lesson in lessons.all { <Chapter number={at + 1} lesson={lesson}/> }
    <Workbench/>
  </main>
  <toasts.ToastList/>
}
