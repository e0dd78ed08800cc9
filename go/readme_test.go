package undrift

import (
	"os"
	"os/exec"
	"path/filepath"
	"regexp"
	"testing"
)

// Each Go block in README.md is a whole program, and the next text block is what it prints.
func TestTheReadmesExamplesRunAsShown(t *testing.T) {
	readme, err := os.ReadFile("../README.md")
	if err != nil {
		t.Fatal(err)
	}
	library, err := os.Getwd()
	if err != nil {
		t.Fatal(err)
	}
	examples := regexp.MustCompile("(?s)```go\n(.*?)```.*?```text\n(.*?)```").FindAllSubmatch(readme, -1)
	if len(examples) != 2 {
		t.Fatalf("found %d examples, and not one for each call", len(examples))
	}
	for _, example := range examples {
		module := t.TempDir()
		if err := os.WriteFile(filepath.Join(module, "main.go"), example[1], 0o600); err != nil {
			t.Fatal(err)
		}
		run := func(args ...string) string {
			command := exec.Command("go", args...)
			command.Dir = module
			output, err := command.CombinedOutput()
			if err != nil {
				t.Fatalf("go %v: %v: %s", args, err, output)
			}
			return string(output)
		}
		run("mod", "init", "example")
		run("mod", "edit", "-require", "undrift@v0.0.0", "-replace", "undrift="+library)
		if got := run("run", "."); got != string(example[2]) {
			t.Errorf("got:\n%swant:\n%s", got, example[2])
		}
	}
}
