package hotspot

import (
	"os"
	"os/exec"
	"path/filepath"
	"regexp"
	"strings"
	"testing"
)

// shell runs a command in a folder, and returns what it printed.
func shell(t *testing.T, folder, command string) string {
	t.Helper()
	process := exec.Command("sh", "-ec", command)
	process.Dir = folder
	out, err := process.CombinedOutput()
	if err != nil {
		t.Fatalf("%s: %v\n%s", command, err, out)
	}
	return string(out)
}

// The module's set-up, its program and what that prints are all taken from README.md.
func TestTheFirstExampleRunsFromAVendoredCopy(t *testing.T) {
	pattern := regexp.MustCompile("(?s)(go mod edit .*?)\n\n```go\n(.*?)```\n\n(.*?\n)\n")
	example := pattern.FindStringSubmatch(string(must(os.ReadFile("../../README.md"))))
	setUp, program, printed := example[1], example[2], strings.ReplaceAll(example[3], "    ", "")

	top := t.TempDir()
	gateway := filepath.Join(top, "gateway")
	shell(t, top, "mkdir -p gateway hotspot/hosts")
	shell(t, ".", "cp -R . '"+top+"/hotspot/hosts/go'")
	wantEqual(t, os.WriteFile(filepath.Join(gateway, "main.go"), []byte(program), 0o666), nil)

	shell(t, gateway, "go mod init gateway; "+setUp+"; go mod vendor; mv ../hotspot ../away")

	// Another compiler, or other flags, may need a file that this build doesn't.
	const listFiles = "find lib -type f ! -name '.*' | sort"
	wantEqual(t, shell(t, filepath.Join(gateway, "vendor/hotspot"), listFiles), shell(t, ".", listFiles))
	wantEqual(t, shell(t, gateway, "go run ."), printed)
}
