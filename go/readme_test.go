package drilldown

import (
	"os"
	"os/exec"
	"path/filepath"
	"strings"
	"testing"
)

func TestTheReadmesExampleRunsAsShown(t *testing.T) {
	readme, err := os.ReadFile("../README.md")
	if err != nil {
		t.Fatal(err)
	}
	block := func(language string) string {
		_, rest, _ := strings.Cut(string(readme), "```"+language+"\n")
		text, _, isClosed := strings.Cut(rest, "```")
		if !isClosed {
			t.Fatalf("README.md has no block of %s", language)
		}
		return text
	}

	folder := t.TempDir()
	if err := os.WriteFile(filepath.Join(folder, "main.go"), []byte(block("go")), 0o600); err != nil {
		t.Fatal(err)
	}
	project, err := filepath.Abs("..")
	if err != nil {
		t.Fatal(err)
	}

	var stderr strings.Builder
	command := exec.Command("sh", "-ec", block("sh"))
	command.Dir, command.Env, command.Stderr = folder, append(os.Environ(), "DRILLDOWN="+project), &stderr
	output, err := command.Output()
	if err != nil || string(output) != block("text") {
		t.Errorf("got %v and\n%s%s", err, output, &stderr)
	}
}
