# A map of the tests

These use the package as a caller would. A test that takes a seed is a random one.

| Where | What's there |
|-|-|
| steps/ | What each kind of step does to a document, and to edits of its fields |
| edits/ | Single edits that set, replace, delete or put back a value |
| moves/ | Values that go to another list or field, and come back |
| undo/ | Several edits, and then their undoing |
| batches/ | Batches from either side |
| sessions/ | Long random sessions, which check the main rules after every edit |
| save_and_load.tests | A translator's saved form, and edits as JSON |
| support/ | The helpers that tests share. Start at devices.tests |
| models/ | What the answers should be, restated apart from the code on purpose |

A test only imports helpers from support/, models/ and core/generators.tests, and never from another test.
