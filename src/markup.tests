fn named(text: Str) -> Text { names_in(text).join(",") }

test named {
  `[[User:Ann]] [[User:Bo|Cy]] [[User:Di#a/b|c]]`               => "Ann,Bo,Di"
  `[[uSER: Ann ]] [[[User:Bo]]]`                                => "Ann,Bo"
  `[[User:Ann/Tips]] [[User talk:Ann]] [[User:]] [[User:#top]] [User:Ann] User:Ann]]` => ""
  `[[User:Ann and [[User:Bo]] and [[User:Cy`                    => "Bo"
  `[[File:Tea.png|by [[User:Ann|Ann]]]]`                        => "Ann"
  `{{Ping| cy |Zed||ann|label=Di}} {{ REPLY TO |Bo}}`           => "cy,Zed,ann,Bo"
  `{{ping}} {{pinged|Ann}} {{tl|ping|Ann}} {ping|Ann}} {{ping|Ann} |Bo` => ""
  `{{ping|Ann and {{ping|Bo}}`                                  => "Bo"
  `{{quote|{{ping|Ann|{{tl|Cy}}|label={{tl|Di}}|Bo}}|Mal}} {{{ping|José}}}` => "Ann,Bo,José"
  `[[User:Ann]]{{ping|Bo}}[[User:Cy]]{{ping|Ann|[[User:Di]]}}`  => "Ann,Bo,Cy,Ann,[[User:Di]],Di"
  `<nowiki>{{ping|Ann}}</nowiki> {{ping|Bo}} <NOWIKI>[[User:Cy]]</NoWiki>` => "Bo"
  `<!-- [[User:Ann]] --> {{ping|Bo<!-- |Cy -->}} --> <!--> [[User:Di]] -->` => "Bo"
  `<nowiki> {{ping|Ann}} <!-- {{ping|Bo}} --> <!-- {{ping|Cy}}` => "Ann,Cy"
  `<!-- <nowiki> --> {{ping|Ann}} </nowiki> <nowiki><!--</nowiki> {{ping|Bo}} -->` => "Ann,Bo"
}

type Name = ann | bo | cy
type Form = link | labeled_link | subpage | talk_link | ping | reply_to | labeled_ping
type Cover = bare | nowiki | comment | template

test "a text names just those whom its uncovered mentions do" (pieces: List<(Name, Form, Cover)>) {
  var text = "", expected = List<Text>()
  for (who, form, cover) in pieces {
    name = who.name
    written = match form {
      :link => "[[User:{name}]]"
      :labeled_link => "[[user: {name}#top|Di]]"
      :subpage => "[[User:{name}/Di]]"
      :talk_link => "[[User talk:{name}]]"
      :ping => "\{\{ping|{name}}}"
      :reply_to => "\{\{Reply to| {name} |}}"
      :labeled_ping => "\{\{ping|label=Di|{name}}}"
    }

    text.add(match cover {
      :bare => written
      :nowiki => "<nowiki>{written}\n</nowiki>"
      :comment => "<!--{written}-->"
      :template => "\{\{quote|é|{written}|Di}}"
    })

    if form is not (:subpage | :talk_link) and cover is :bare | :template { expected.push(name) }
  }

  expect names_in(text) == expected
}

const scraps = ["[", "[[User:", "]]", "\{", "\{\{ping|", "}", "|", "#", "<!--", "-->", "é", " "]
type Scrap = Int where 0 <= it < 12

test "broken markup gives only whole, trimmed names" (picks: List<Scrap>) {
  for name in names_in(picks.map(pick => scraps[pick]).join("")) {
    expect not name.is_empty() and name == name.trim() and not name.has('|')
  }
}
